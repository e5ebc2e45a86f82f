<svg xmlns="http://www.w3.org/2000/svg" viewBox="0 0 32 32">
  <path d="M16 16a3 3 0 0 1 6 0a6.5 6.5 0 0 1-13 0a10 10 0 0 1 20 0a13 13 0 0 1-26 1L27 9" fill="none" stroke="#ff8a12" stroke-width="3.4" stroke-linecap="round" stroke-linejoin="round"/>
</svg>
