<svg xmlns="http://www.w3.org/2000/svg" viewBox="0 0 32 32">
  <rect width="32" height="32" rx="7" fill="#17605a"/>
  <path d="M24 8c0 12-15 4-15 14" fill="none" stroke="#fff" stroke-width="3" stroke-linecap="round"/>
  <circle cx="9" cy="23" r="4" fill="#fff"/>
</svg>
