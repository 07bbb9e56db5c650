<svg xmlns="http://www.w3.org/2000/svg" viewBox="0 0 32 32">
  <rect width="32" height="32" rx="7" fill="#9a5b1e"/>
  <path d="M5 20h6v7H5zM13 13h6v14h-6zM21 5h6v22h-6z" fill="#fff4e0"/>
</svg>
