<svg xmlns="http://www.w3.org/2000/svg" viewBox="0 0 32 32">
  <rect x="11" y="23" width="10" height="5" rx="1" fill="#b99572"/>
  <path d="M1 10c1 10 7 15 15 15s14-5 15-15z" fill="#21919f"/>
  <ellipse cx="16" cy="10" rx="15" ry="5" fill="#0b5563" stroke="#d4f6e6"/>
</svg>
