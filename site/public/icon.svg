<svg xmlns="http://www.w3.org/2000/svg" viewBox="-16 -16 32 32" fill="none" stroke-width="10">
  <circle r="10" stroke="#d9902f"/>
  <path d="M-10 0a10 10 0 0 1 20 0" stroke="#f47ba5"/>
</svg>
