<svg xmlns="http://www.w3.org/2000/svg" viewBox="-26 -102 76 76">
  <rect x="-26" y="-102" width="76" height="76" rx="16" fill="#bcd9ec"/>
  <path fill="#dba468" d="M-4-26 14-58C16-66 25-67 30-62L41-53C42-48 38-46 34-47L27-48 24-26Z"/>
  <path fill="#4a3123" d="M26-63C27-90-4-102-20-70-4-89 17-82 17-62ZM29-48l2 11 6-10Z"/>
  <circle cx="28" cy="-57" r="2" fill="#2a1c14"/>
</svg>
