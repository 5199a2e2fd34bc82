<svg xmlns="http://www.w3.org/2000/svg" viewBox="0 0 32 32">
  <rect width="32" height="32" rx="7" fill="#161333"/>
  <path d="M2 5q14 8 28 0" fill="none" stroke="#8f89b8" stroke-width="2"/>
  <rect x="13" y="8" width="6" height="6" rx="1" fill="#8f89b8"/>
  <circle cx="16" cy="20" r="8" fill="#ffc857"/>
</svg>
