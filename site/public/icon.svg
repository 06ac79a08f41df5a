<svg xmlns="http://www.w3.org/2000/svg" viewBox="0 0 32 32">
  <rect width="32" height="32" rx="6" fill="#f3e7d6"/>
  <path d="M9 30V13a7 7 0 0 1 14 0v17z" fill="#2f6fb3"/>
  <path d="M0 13c11 0 15 13 32 13a6 6 0 0 1-6 6H6a6 6 0 0 1-6-6z" fill="#e29654"/>
</svg>
