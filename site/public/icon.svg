<svg xmlns="http://www.w3.org/2000/svg" viewBox="0 0 32 32">
  <path d="M16 16v10a3 3 0 0 1-6 0" fill="none" stroke="#7a5230" stroke-width="2.5" stroke-linecap="round"/>
  <path d="M1 17a15 14 0 0 1 30 0q-5-4-10 0q-5-4-10 0q-5-4-10 0Z" fill="#e0452f"/>
</svg>
