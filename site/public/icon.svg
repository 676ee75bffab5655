<svg xmlns="http://www.w3.org/2000/svg" viewBox="0 0 32 32">
  <rect width="32" height="32" rx="7" fill="#0b1230"/>
  <path d="M2 9Q16 15 30 9Q26 21 16 21Q6 21 2 9Z" fill="#ffc46b"/>
  <path d="M11 8h10" stroke="#fff1d0" stroke-width="2.5" stroke-linecap="round"/>
  <circle cx="16" cy="26" r="2.5" fill="#ff8a4c"/>
</svg>
