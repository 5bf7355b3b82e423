<svg xmlns="http://www.w3.org/2000/svg" viewBox="0 0 32 32" stroke="#3a3340" stroke-width="1.5" stroke-linejoin="round">
  <path d="M5 2C-2 10 4 16 16 16S34 10 27 2c1 7-3 8-11 8S4 9 5 2z" fill="#f3e6c8"/>
  <rect x="9" y="9" width="14" height="20" rx="7" fill="#8b8797"/>
  <ellipse cx="16" cy="26" rx="7" ry="5" fill="#cbb5b3"/>
  <path d="M11 17h4m2 0h4"/>
</svg>
