<svg xmlns="http://www.w3.org/2000/svg" viewBox="0 0 32 32">
  <rect width="32" height="32" rx="6" fill="#0c1420"/>
  <path d="M8 8l3-2 2.5 2 2.5-2 2.5 2 2.5-2 3 2v11l-3 2-2.5-2-2.5 2-2.5-2-2.5 2-3-2z" fill="#ffa54f"/>
  <path d="M3 5h6v17H3zM23 5h6v17h-6z" fill="#c8333a"/>
  <path d="M2 27q3.5-4 7 0t7 0 7 0 7 0" fill="none" stroke="#55d6e6" stroke-width="3"/>
</svg>
