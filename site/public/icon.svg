<svg xmlns="http://www.w3.org/2000/svg" viewBox="0 0 32 32" fill="none" stroke-width="7" stroke-linecap="round" stroke-linejoin="round">
  <path d="M7 19l9 9 9-9" stroke="#437bb5"/>
  <path d="M7 11.5l9 9 9-9" stroke="#e8b03a"/>
  <path d="M7 4l9 9 9-9" stroke="#a52845"/>
</svg>
