<svg xmlns="http://www.w3.org/2000/svg" viewBox="0 0 32 32">
  <rect width="32" height="32" rx="8" fill="#23272e"/>
  <path d="M9 5h5v18l-2.5 5L9 23z" fill="#e9cf9f"/>
  <path d="M9 8h5c4-3 7 3 13-1-2 7-8 3-13 5H9z" fill="#ff5c8a"/>
  <path d="M14 11c3 1 5 6 10 6-5 3-7-3-10-4z" fill="#ff8a3d"/>
</svg>
