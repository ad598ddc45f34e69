.art { display: block; width: 100%; height: auto; overflow: visible }
.paint { fill: var(--machine); stroke: #5c4300; stroke-width: .9; stroke-linejoin: round }
.glass { fill: #d6efff; stroke: #5c4300; stroke-width: .7 }
.steel { fill: light-dark(#3b4048, #aab1bc) }
.wheel { fill: var(--machine); stroke: light-dark(#1c1f24, #6d7480); stroke-width: 3.4 }
