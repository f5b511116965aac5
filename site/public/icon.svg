<svg xmlns="http://www.w3.org/2000/svg" viewBox="0 0 32 32">
  <rect width="32" height="32" rx="6" fill="#1c1917"/>
  <path d="M8 4h5l-3 6H5zM18 4h5l-3 6h-5zM28 4v6h-3z" fill="#f6f2ea"/>
  <rect x="5" y="14" width="22" height="5" rx="1.5" fill="#86b7f7"/>
  <rect x="5" y="22" width="14" height="5" rx="1.5" fill="#b3aca4"/>
</svg>
