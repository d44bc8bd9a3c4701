<svg xmlns="http://www.w3.org/2000/svg" viewBox="0 0 32 32">
  <path d="M2 22C14 36 35 22 27 7V2h-4v5C21 17 13 22 2 22Z" fill="#ffd23f" stroke="#7a5410" stroke-width="1.5" stroke-linejoin="round"/>
</svg>
