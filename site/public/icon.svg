<svg xmlns="http://www.w3.org/2000/svg" viewBox="-16 -16 32 32">
  <circle r="16" fill="#1d2472"/>
  <circle r="11" fill="none" stroke="#ffb012" stroke-width="6" stroke-dasharray="4 2.912"/>
  <circle r="6" fill="#ff2e1c"/>
</svg>
