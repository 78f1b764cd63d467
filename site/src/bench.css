svg { display: block; width: 100%; user-select: none }

.wood { stroke: #f3b57e; stroke-width: 1.2; stroke-linejoin: round }
.grain { fill: none; stroke: #4a1a08; stroke-opacity: 0.2; stroke-width: 1 }
.grain:nth-child(3n) { stroke-opacity: 0.12; stroke-width: 4 }
.limit { fill: none; stroke: #ffe9cf; stroke-opacity: 0.7; stroke-dasharray: 3 6 }
.limit-label { fill: #2b0e03; font-size: 13px }
