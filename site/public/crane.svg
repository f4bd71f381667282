<svg xmlns="http://www.w3.org/2000/svg" viewBox="0 0 64 64" stroke="#1d2433" stroke-width="2" stroke-linejoin="round" stroke-linecap="round">
  <path d="M22 50 2 22l26 18z" fill="#1668dc"/>
  <path d="M34 42 51 9l3 5-11 38z" fill="#fff"/>
  <path d="m51 9 11 9-8-2z" fill="#d6247f"/>
  <path d="m22 50 9-13 12 15-11 6z" fill="#0a8a4c"/>
  <path d="M24 44 15 5l21 24 3 18-7 11z" fill="#fff"/>
  <path d="M59 18v18c-5 1-5 8-1 8 2 0 3-1 3-3" fill="none"/>
</svg>
