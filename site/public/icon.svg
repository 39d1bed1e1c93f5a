<svg xmlns="http://www.w3.org/2000/svg" viewBox="-20 -20 40 40">
  <rect x="-20" y="-20" width="40" height="40" rx="8" fill="#ffc933"/>
  <g fill="#fff">
    <ellipse cx="-9" cy="1" rx="4" ry="10" transform="rotate(55 -9 1)"/>
    <ellipse cx="9" cy="1" rx="4" ry="10" transform="rotate(-55 9 1)"/>
  </g>
  <g fill="#33231a">
    <circle cy="-11" r="3.8"/>
    <ellipse cy="-3" rx="3.2" ry="5"/>
    <ellipse cy="9" rx="5" ry="8"/>
  </g>
  <path d="M-6-18-2-13M6-18 2-13" stroke="#33231a" stroke-width="1.5" stroke-linecap="round"/>
</svg>
