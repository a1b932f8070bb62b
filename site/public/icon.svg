<svg xmlns="http://www.w3.org/2000/svg" viewBox="0 0 32 32">
  <rect x="1" y="4" width="4" height="24" rx="2" fill="#1a6cc0"/>
  <rect x="6.5" y="4" width="8" height="24" rx="2" fill="#7048c8"/>
  <rect x="16" y="4" width="4" height="24" rx="2" fill="#117a4d"/>
  <rect x="21.5" y="4" width="9.5" height="24" rx="2" fill="#c98d0a"/>
</svg>
