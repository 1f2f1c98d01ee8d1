<svg xmlns="http://www.w3.org/2000/svg" viewBox="0 0 32 32">
  <rect width="32" height="32" rx="7" fill="#54402e"/>
  <path d="M16 17V8M16 17l8.5-3M16 17l5.5 7M16 17l-5.5 7M16 17l-8.5-3" stroke="#74c25a" stroke-width="6.5" stroke-linecap="round"/>
  <circle cx="16" cy="17" r="3.5" fill="#ffd84d"/>
</svg>
