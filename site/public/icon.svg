<svg xmlns="http://www.w3.org/2000/svg" viewBox="0 0 32 32" fill="none" stroke-linecap="round">
  <path d="M4 8l6 19" stroke="#4f46b8" stroke-width="4"/>
  <path d="M11 7l9 13" stroke="#0f766e" stroke-width="4"/>
  <path d="M11 27l17-11" stroke="#b8672f" stroke-width="7"/>
</svg>
