<svg xmlns="http://www.w3.org/2000/svg" viewBox="0 0 32 32">
  <rect width="32" height="32" rx="4" fill="#d5a666"/>
  <g transform="rotate(-25 16 16)">
    <rect x="5" y="11" width="14" height="10" fill="#17938c"/>
    <path d="M19 11h6v3h2v4h-2v3h-6z" fill="#2a2320"/>
  </g>
</svg>
