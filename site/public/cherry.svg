<svg xmlns="http://www.w3.org/2000/svg" viewBox="0 0 32 32">
  <path d="M1 1h20l10 10v20H1z" fill="#b7e0f5"/>
  <circle cx="15" cy="20" r="8" fill="#d8183c"/>
  <path d="M15 14q-1-5 1-9" fill="none" stroke="#3f7a2a" stroke-width="2.5" stroke-linecap="round"/>
</svg>
