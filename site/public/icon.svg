<svg xmlns="http://www.w3.org/2000/svg" viewBox="0 0 32 32">
  <rect width="32" height="32" rx="7" fill="#13211f"/>
  <path d="M11 6a5 5 0 0 1 5 5v10a5 5 0 1 0 5-5H11a5 5 0 0 1 0-10Z" fill="none" stroke="#eda268" stroke-width="3.5"/>
</svg>
