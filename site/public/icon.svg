<svg xmlns="http://www.w3.org/2000/svg" viewBox="0 0 32 32">
  <rect x="2" y="4" width="18" height="7" rx="3" fill="#6470e0"/>
  <rect x="9" y="13" width="21" height="7" rx="3" fill="#f0b040"/>
  <rect x="5" y="22" width="17" height="7" rx="3" fill="#e070a8"/>
</svg>
