<svg xmlns="http://www.w3.org/2000/svg" viewBox="0 0 7 7">
  <rect width="7" height="7" rx="1.2" fill="#2c2f78"/>
  <path d="M3.5 1.4v.2M2.5 2.4v.2M4.5 2.4v.2M1.5 3.4v.2M5.5 3.4v.2M2.5 4.4v.2M4.5 4.4v.2M3.5 5.4v.2" stroke="#f6cd68" stroke-width=".95" stroke-linecap="round"/>
</svg>
