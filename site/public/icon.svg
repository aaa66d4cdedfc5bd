<svg xmlns="http://www.w3.org/2000/svg" viewBox="0 0 32 32">
  <rect width="32" height="32" rx="7" fill="#153524"/>
  <ellipse cx="16" cy="24" rx="12" ry="5" fill="#86c06a"/>
  <path d="M14 24V5" stroke="#fff" stroke-width="2" stroke-linecap="round"/>
  <path d="M15 4l11 4.5L15 13z" fill="#ffd43b"/>
</svg>
