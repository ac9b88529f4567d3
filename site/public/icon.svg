<svg xmlns="http://www.w3.org/2000/svg" viewBox="0 0 64 64" stroke="#2b1b2f" stroke-width="3" stroke-linecap="round">
  <circle cx="12" cy="26" r="10" fill="#ff8a2b"/>
  <circle cx="52" cy="26" r="10" fill="#ff8a2b"/>
  <circle cx="32" cy="36" r="23" fill="#fffdf7"/>
  <path d="M24 27v2M40 27v2" stroke-width="5"/>
  <path d="M21 46q11 10 22 0" fill="none" stroke="#e2413a" stroke-width="4"/>
  <circle cx="32" cy="37" r="7" fill="#e2413a"/>
</svg>
