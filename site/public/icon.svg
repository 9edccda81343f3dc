<svg xmlns="http://www.w3.org/2000/svg" viewBox="0 0 32 32">
  <circle cx="16" cy="16" r="14" fill="#1d4547" stroke="#7fd8cc" stroke-width="2.5"/>
  <path d="M16 7q1 8 9 9q-8 1-9 9q-1-8-9-9q8-1 9-9z" fill="#f0b44c"/>
</svg>
