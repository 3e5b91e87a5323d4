<svg xmlns="http://www.w3.org/2000/svg" viewBox="0 0 32 32">
  <rect width="32" height="32" rx="8" fill="#0f6b63"/>
  <rect x="4" y="10.5" width="24" height="11" rx="5.5" fill="#c9ee8a"/>
  <path d="M11 10.5v11M21 10.5v11" stroke="#0f6b63" stroke-width="1.2"/>
  <circle cx="16" cy="16" r="3.3" fill="#fff" stroke="#0f6b63" stroke-width="0.8"/>
</svg>
