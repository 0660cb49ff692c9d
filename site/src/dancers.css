.dancer { transition: translate 0.9s ease-in-out, opacity 0.3s; }
.dancer.gone { opacity: 0; transition-delay: 0s, 0.7s; }

.legs, .arms { fill: none; stroke-linecap: round; stroke-linejoin: round; }
.legs { stroke: #2a1c16; stroke-width: 5; }
.arms { stroke-width: 4; }

@media (prefers-reduced-motion: reduce) {
  .dancer { transition: none; }
  .dancer > g { transform: none; }
}
