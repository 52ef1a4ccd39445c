<svg xmlns="http://www.w3.org/2000/svg" viewBox="0 0 32 32">
  <rect width="32" height="32" rx="7" fill="#221c18"/>
  <path d="M6 11V6h5M21 6h5v5M26 21v5h-5M11 26H6v-5" fill="none" stroke="#3db584" stroke-width="2" stroke-linecap="round" stroke-linejoin="round"/>
  <circle cx="16" cy="13" r="3.5" fill="#f5be3c"/>
  <path d="M10 23a6 5.5 0 0 1 12 0z" fill="#f5be3c"/>
</svg>
