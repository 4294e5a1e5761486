.dial { display: block; width: 100%; touch-action: none; user-select: none }
.face { fill: rgb(255 255 255 / 0.05); stroke: rgb(255 255 255 / 0.2) }
.dial line { stroke: rgb(255 255 255 / 0.4) }
.dial text { fill: var(--muted-foreground); font-size: 10px; text-anchor: middle }
.needle { fill: currentcolor }
.true-needle { fill: var(--lamp) }
.shoulders { fill: #59616e }
.helmet { fill: #e9e4da }
