<svg xmlns="http://www.w3.org/2000/svg" viewBox="0 0 32 32">
  <rect width="32" height="32" rx="7" fill="#16301c"/>
  <path d="M14 19 8 13 7 5M11 16l1-7M8 13l-4-2M18 19l6-6 1-8M21 16l-1-7M24 13l4-2" fill="none" stroke="#b9dc62" stroke-width="2" stroke-linecap="round"/>
  <path d="M11.5 18h9L17.5 28h-3z" fill="#b9dc62"/>
</svg>
