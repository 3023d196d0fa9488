<svg xmlns="http://www.w3.org/2000/svg" viewBox="0 0 32 32" fill="#b4713a">
  <path d="M16 15c5 0 10 7 8 11s-5 1-8 1-6 3-8-1 3-11 8-11Z"/>
  <circle cx="5" cy="14" r="3.5"/><circle cx="12" cy="7" r="3.8"/>
  <circle cx="20" cy="7" r="3.8"/><circle cx="27" cy="14" r="3.5"/>
</svg>
