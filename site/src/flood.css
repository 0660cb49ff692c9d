.glass { fill: none; stroke: #9cc3cf; stroke-width: 17; }
.bore { fill: none; stroke: #1b2733; stroke-width: 12; }
.column { fill: none; stroke: var(--water); stroke-width: 12; transition: stroke-dasharray 90ms linear; }
.brass { fill: #d1a04a; stroke: #6d4c1b; stroke-width: 1.5; }

.jet { fill: none; stroke: var(--water); stroke-linecap: round; opacity: 0.85; }
.foam { fill: #e8fbff; }
.bubbles { fill: none; stroke: #e8fbff; stroke-width: 3; stroke-linecap: round; stroke-dasharray: 3 17; }

.brim { stroke: var(--alarm); stroke-opacity: 0.6; stroke-width: 1.5; stroke-dasharray: 7 7; }
.ripples { fill: #2aa3b8; fill-opacity: 0.6; stroke: #a8f0f7; stroke-width: 2; }

@media (prefers-reduced-motion: no-preference) {
  .bubbles { animation: run 0.16s linear infinite; }
  .ripples { animation: drift 2.6s linear infinite; }
  .afloat { animation: bob 1.7s ease-in-out infinite alternate; }
}

@keyframes run { to { stroke-dashoffset: -20; } }
@keyframes drift { to { transform: translateX(-64px); } }
@keyframes bob { from { transform: rotate(-4deg); } to { transform: translateY(2px) rotate(4deg); } }
