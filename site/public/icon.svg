<svg xmlns="http://www.w3.org/2000/svg" viewBox="0 0 32 32" stroke-width="3" stroke-linecap="round">
  <circle cx="16" cy="18" r="13" fill="#0f766e"/>
  <path d="M12 2h8" stroke="#0f766e"/>
  <path d="M16 18l6-6" stroke="#fcd34d"/>
</svg>
