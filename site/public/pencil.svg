<svg xmlns="http://www.w3.org/2000/svg" width="24" height="24" stroke="#2a2320" stroke-linejoin="round">
  <path d="M4 15L17 2l5 5L9 20z" fill="#ffc93c"/>
  <path d="M14 5l3-3 5 5-3 3z" fill="#e98a80"/>
  <path d="M2 22l2-7 5 5z" fill="#fbf5e6"/>
  <path d="M2 22l1-3 2 2z"/>
</svg>
