<svg xmlns="http://www.w3.org/2000/svg" viewBox="0 0 32 32">
  <rect width="32" height="32" rx="7" fill="#221710"/>
  <g fill="none" stroke-width="3.5" stroke-linecap="round">
    <path d="M7 9C16 10 16 25 25 23" stroke="#f0665a"/>
    <path d="M7 23C16 25 16 10 25 9" stroke="#62a8f5"/>
  </g>
  <g fill="#e3b866">
    <circle cx="7" cy="9" r="3.5"/><circle cx="25" cy="9" r="3.5"/>
    <circle cx="7" cy="23" r="3.5"/><circle cx="25" cy="23" r="3.5"/>
  </g>
</svg>
