<svg xmlns="http://www.w3.org/2000/svg" viewBox="-16 -16 32 32">
  <circle r="16" fill="#07080f"/>
  <path d="M0-12 11.4-3.7 7 9.7H-7L-11.4-3.7Z" fill="none" stroke="#ff7d9c" stroke-width="2.5" stroke-linejoin="round"/>
  <circle r="3.2" fill="#ffd98a"/>
</svg>
