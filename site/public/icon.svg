<svg xmlns="http://www.w3.org/2000/svg" viewBox="0 0 32 32">
  <rect width="32" height="32" rx="7" fill="#171330"/>
  <path d="M4 18a12 12 0 0 1 24 0z" fill="#f0c36e"/>
  <g stroke-width="4" stroke-linecap="round">
    <path d="M7 23v3" stroke="#8f9dff"/>
    <path d="M13 23v3" stroke="#5fd0b5"/>
    <path d="M19 23v3" stroke="#f2b45c"/>
    <path d="M25 23v3" stroke="#f58fb0"/>
  </g>
</svg>
