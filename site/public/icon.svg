<svg xmlns="http://www.w3.org/2000/svg" viewBox="0 0 32 32">
  <rect width="32" height="32" rx="7" fill="#f0dcb4"/>
  <path d="M7 32V12q0-5 5-5h8q5 0 5 5v7q0 5-5 5h-1q-4 0-4-4v-3" fill="none" stroke="#d42a24" stroke-width="3.5"/>
  <circle cx="15.5" cy="16" r="4" fill="#d42a24"/>
</svg>
