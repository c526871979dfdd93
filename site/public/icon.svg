<svg xmlns="http://www.w3.org/2000/svg" viewBox="0 0 32 32">
  <rect y="5" width="32" height="22" rx="4" fill="#23767c"/>
  <rect x="3" y="9" width="26" height="13" rx="6.5" fill="#fdeccb"/>
  <path d="M10 15h0M22 15h0" stroke="#2b2029" stroke-width="5" stroke-linecap="round"/>
  <path d="M14 17q2 3 4 0" fill="none" stroke="#2b2029" stroke-width="1.5" stroke-linecap="round"/>
</svg>
