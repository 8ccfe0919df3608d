<svg xmlns="http://www.w3.org/2000/svg" viewBox="0 0 32 32">
  <rect width="32" height="32" rx="7" fill="#1b2a3e"/>
  <rect x="4" y="17" width="11" height="8" rx="1" fill="#e0602f"/>
  <rect x="17" y="17" width="11" height="8" rx="1" fill="#3b86dd"/>
  <rect x="4" y="7" width="11" height="8" rx="1" fill="#ffd23f"/>
</svg>
