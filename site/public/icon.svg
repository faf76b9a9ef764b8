<svg xmlns="http://www.w3.org/2000/svg" viewBox="0 0 32 32">
  <path d="M16 15l14 7-14 7-14-7z" fill="#5b50e6"/>
  <path d="M16 9l14 7-14 7-14-7z" fill="#5fe0a8"/>
  <path d="M16 3l14 7-14 7-14-7z" fill="#ee4866"/>
</svg>
