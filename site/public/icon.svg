<svg xmlns="http://www.w3.org/2000/svg" viewBox="0 0 32 32">
  <rect x="1" y="5" width="30" height="21" rx="4" fill="#d6402f"/>
  <path d="M4 10.5h24M4 17.5h24" stroke="#fff4dc" stroke-width="4" stroke-dasharray="4.5 2"/>
  <circle cx="9" cy="26" r="3.5" fill="#26303a"/>
  <circle cx="23" cy="26" r="3.5" fill="#26303a"/>
</svg>
