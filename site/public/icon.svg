<svg xmlns="http://www.w3.org/2000/svg" viewBox="0 0 32 32">
  <rect width="32" height="32" rx="7" fill="#17302a"/>
  <g fill="#fdf9ee" stroke="#e9b949" stroke-width="1.5"><circle cx="9" cy="14" r="6"/><circle cx="23" cy="14" r="6"/></g>
  <g fill="#2d2018"><circle cx="9" cy="14" r="3"/><circle cx="23" cy="14" r="3"/></g>
  <path d="M16 18l3 3-3 6-3-6z" fill="#e99a2b"/>
</svg>
