<svg xmlns="http://www.w3.org/2000/svg" viewBox="0 0 32 32" fill="none" stroke-width="7">
  <circle cx="16" cy="16" r="12" stroke="#66758a"/>
  <path d="M16 4a12 12 0 0 1 12 12" stroke="#ff7a33"/>
</svg>
