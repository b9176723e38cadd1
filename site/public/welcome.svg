<svg xmlns="http://www.w3.org/2000/svg" viewBox="0 0 70 40">
  <defs>
    <pattern id="grid" width="10" height="10" patternUnits="userSpaceOnUse"><path d="M0 10V0h10" fill="none" stroke="#0002" stroke-width=".2"/></pattern>
    <pattern id="closed" width="1.8" height="1.8" patternUnits="userSpaceOnUse" patternTransform="rotate(45)"><path d="M0 0h2v2H0z" fill="#f8d3cd"/><path d="M0 0v2" stroke="#dc8a81" stroke-width=".6"/></pattern>
  </defs>
  <path d="M0 0h70v40H0z" fill="#b9e0a5"/>
  <path d="M0 20h20v20H0zM40 0h20v10H40z" fill="#fbdf7e"/>
  <path d="M50 20h20v20H50z" fill="#9fd0ec"/>
  <path d="M20 0h20v20H20z" fill="url(#closed)"/>
  <path d="M0 0h70v40H0z" fill="url(#grid)"/>
  <path d="M20 0v40M20 20h50M40 0v20M50 20v20" fill="none" stroke="#3d4034" stroke-width=".25"/>
  <g fill="none" stroke-linejoin="round">
    <path d="M5 5h10v20h30V15h20V5" stroke="#fff" stroke-width="1.5"/>
    <path d="M5 5h10v20h30V15h20V5" stroke="#b01e8e" stroke-width=".75"/>
  </g>
  <g fill="#fff" stroke="#b01e8e" stroke-width=".5" stroke-linejoin="round">
    <path d="M5 1.3l3.4 5.9H1.6z"/>
    <circle cx="35" cy="25" r="2.8"/>
    <circle cx="65" cy="5" r="3.5"/>
    <circle cx="65" cy="5" r="2.5"/>
  </g>
</svg>
