<svg xmlns="http://www.w3.org/2000/svg" viewBox="0 0 32 32">
  <rect width="32" height="32" rx="4" fill="#f8f1de"/>
  <path d="M2 2h9v9H2zM21 21h9v9h-9zM21 2h9v9h-9z" fill="#29231c"/>
  <path d="m7 18 6 7L26 9" fill="none" stroke="#b3261e" stroke-width="4" stroke-linecap="round"/>
</svg>
