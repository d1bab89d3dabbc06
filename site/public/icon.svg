<svg xmlns="http://www.w3.org/2000/svg" viewBox="0 0 32 32">
  <circle cx="16" cy="16" r="16" fill="#553914"/>
  <circle cx="12" cy="18" r="6.5" fill="#f6e8c4"/>
  <circle cx="20.5" cy="13.5" r="5.5" fill="#f6e8c4"/>
</svg>
