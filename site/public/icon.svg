<svg xmlns="http://www.w3.org/2000/svg" viewBox="0 0 64 64">
  <rect width="64" height="64" fill="#0b6e6a"/>
  <path d="M18 29h28v10a9 9 0 0 1-9 9H27a9 9 0 0 1-9-9z" fill="#e6b455"/>
  <path d="M18 17v22a9 9 0 0 0 9 9h10a9 9 0 0 0 9-9V17" fill="none" stroke="#fff" stroke-width="4" stroke-linecap="round"/>
</svg>
