<svg xmlns="http://www.w3.org/2000/svg" viewBox="0 0 32 32">
  <rect width="32" height="32" rx="7" fill="#101831"/>
  <path d="M4 25C10 25 11 8 16 8s6 17 12 17" fill="none" stroke="#f5ad42" stroke-width="3" stroke-linecap="round"/>
  <path d="M4 20h24" stroke="#ff8577" stroke-width="1.5" stroke-dasharray="3 2"/>
</svg>
