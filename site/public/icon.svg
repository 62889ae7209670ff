<svg xmlns="http://www.w3.org/2000/svg" viewBox="0 0 32 32" fill="none" stroke="#fff" stroke-width="3" stroke-linecap="round">
  <rect width="32" height="32" rx="7" fill="#8c2f5b" stroke="none"/>
  <path d="M6 21h20" opacity=".5"/>
  <path d="M6 21h4c7 0 5-10 12-10h4"/>
</svg>
