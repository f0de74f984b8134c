<svg xmlns="http://www.w3.org/2000/svg" viewBox="0 0 32 32">
  <rect width="32" height="32" rx="7" fill="#c48a70"/>
  <path d="M16 9C13 0 3 4 5 15c1 7 8 10 11 15z" fill="#23683f"/>
  <path d="M16 9c3-9 13-5 11 6-1 7-8 10-11 15z" fill="#fbf7e4"/>
</svg>
