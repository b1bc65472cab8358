<svg xmlns="http://www.w3.org/2000/svg" viewBox="-32 -32 64 64">
  <circle r="32" fill="#172e2b"/>
  <g transform="rotate(-35)" stroke="#3c2a0c" stroke-width="2">
    <rect x="-27" y="-12" width="54" height="24" rx="12" fill="#f3d98c"/>
    <rect x="-14" y="-12" width="28" height="24" fill="#e0492f"/>
  </g>
</svg>
