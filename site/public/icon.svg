<svg xmlns="http://www.w3.org/2000/svg" viewBox="0 0 32 32">
  <circle cx="16" cy="16" r="13" fill="#f7f0dc" stroke="#557d36" stroke-width="4"/>
  <path d="M16 7c3 5 6 8 6 11a6 6 0 0 1-12 0c0-3 3-6 6-11z" fill="#f8bf3c" stroke="#b0720a"/>
</svg>
