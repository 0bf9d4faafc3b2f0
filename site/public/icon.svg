<svg xmlns="http://www.w3.org/2000/svg" viewBox="0 0 32 32">
  <rect width="32" height="32" rx="7" fill="#12191d"/>
  <circle cx="16" cy="16" r="10" fill="none" stroke="#f5b544" stroke-width="3" stroke-dasharray="4.5 3.35"/>
  <circle cx="16" cy="16" r="4" fill="#3ddc9f"/>
</svg>
