<svg xmlns="http://www.w3.org/2000/svg" viewBox="0 0 32 32">
  <rect width="32" height="32" rx="7" fill="#edc590"/>
  <path d="M6 25c9 3 13-2 9-8s1-10 9-8" fill="none" stroke="#c4532b" stroke-width="5" stroke-linecap="round"/>
  <circle cx="24" cy="9" r="4" fill="#c4532b"/>
  <circle cx="25" cy="22" r="3" fill="#0f9c9c"/>
</svg>
