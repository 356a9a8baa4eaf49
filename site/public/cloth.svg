<svg xmlns="http://www.w3.org/2000/svg" width="160" height="160" fill="none" stroke="#ee9408">
  <g id="sun">
    <circle r="50" stroke-width="5"/>
    <circle r="38" stroke-width="7" stroke-linecap="round" stroke-dasharray="0 11.938" stroke="#ffcb52"/>
    <circle r="21" stroke-width="13" stroke-dasharray="5.498"/>
    <circle r="5" stroke-width="6"/>
  </g>
  <use href="#sun" x="160"/>
  <use href="#sun" y="160"/>
  <use href="#sun" x="160" y="160"/>
  <use href="#sun" x="80" y="80"/>
</svg>
