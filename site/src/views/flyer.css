.bumpers { fill: none; stroke: #fff; stroke-width: 0.5; opacity: 0; transition: opacity 0.2s }
.bumpers.near { opacity: 0.7 }
