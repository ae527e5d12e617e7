<svg xmlns="http://www.w3.org/2000/svg" viewBox="0 0 32 32">
  <rect x="1" y="5" width="30" height="22" rx="2" fill="#f7edd5" stroke="#8a7448"/>
  <path d="M1 16h30" stroke="#8a7448"/>
  <circle cx="16" cy="16" r="6" fill="#b02a26"/>
</svg>
