<svg xmlns="http://www.w3.org/2000/svg" viewBox="0 0 32 32">
  <rect width="32" height="32" rx="7" fill="#1f6f78"/>
  <g fill="#fffdf7">
    <ellipse cx="12.5" cy="22.5" rx="5.3" ry="3.8" transform="rotate(-25 12.5 22.5)"/>
    <path d="M15.6 5h2c1 4 8 5 6 13c-.5-4-3-6-6-7v11h-2z"/>
  </g>
</svg>
