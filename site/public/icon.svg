<svg xmlns="http://www.w3.org/2000/svg" viewBox="0 0 40 40">
  <clipPath id="round"><circle cx="20" cy="20" r="20"/></clipPath>
  <g clip-path="url(#round)">
    <path fill="#ecd9b0" d="M0 0H40V40H0Z"/>
    <path fill="#d9a04a" d="M0 22C8 20 10 7 19 7S30 22 40 25V40H0Z"/>
    <path fill="#b0472a" d="M0 30C11 28 12 14 19 14S27 30 40 33V40H0Z"/>
    <path fill="#4a5a63" d="M0 39C14 37 15 23 19 23S24 38 40 41H0Z"/>
  </g>
</svg>
