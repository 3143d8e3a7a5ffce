<svg xmlns="http://www.w3.org/2000/svg" viewBox="0 0 32 32">
  <rect width="32" height="32" rx="7" fill="#1c3d63"/>
  <path d="M5 4l8 6h6l8-6 1 14-12 11L4 18z" fill="#ee7527"/>
  <path d="M4 18l9 2 3 7 3-7 9-2-12 11z" fill="#fff6ea"/>
  <path d="M16 29l-2.5-3h5zM10 15h3v3h-3zM19 15h3v3h-3z" fill="#38221c"/>
</svg>
