<svg xmlns="http://www.w3.org/2000/svg" viewBox="-16 -16 32 32">
  <rect x="-16" y="-16" width="32" height="32" rx="6" fill="#1b2b2a"/>
  <circle r="11.5" fill="none" stroke="#c2943a" stroke-width="5" pathLength="20" stroke-dasharray="1" stroke-dashoffset="1.5"/>
  <circle r="10" fill="#c2943a"/>
  <circle r="3" fill="#1b2b2a"/>
  <path d="M 0 -6 V -13" stroke="#fff" stroke-width="3.6" stroke-linecap="round"/>
</svg>
