<svg xmlns="http://www.w3.org/2000/svg" viewBox="0 0 32 32" fill="none" stroke-width="4" stroke-linecap="round">
  <path d="M16 28C-4 14 8-2 16 10" stroke="#c8426b"/>
  <path d="M16 28C36 14 24-2 16 10" stroke="#1c7c8c"/>
</svg>
