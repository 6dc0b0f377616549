<svg xmlns="http://www.w3.org/2000/svg" viewBox="0 0 32 32">
  <rect width="32" height="32" fill="#221a3e"/>
  <path d="M0 0h16Q13 12 4 17l2 15H0zM32 0H16q3 12 12 17l-2 15h6z" fill="#c2385a"/>
  <path d="M16 12a8 8 0 1 0 8 10a7 7 0 0 1-8-10z" fill="#f5c95c"/>
</svg>
