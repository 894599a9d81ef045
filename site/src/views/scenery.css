.back-wall { fill: #171b30 }
.seam { fill: none; stroke: #1d223b; stroke-width: 1.2 }
.lamp { fill: #ffeec4 }
.cement { fill: #464d6b }
.grit { stroke: #596182; stroke-width: 1.4; stroke-linecap: round }
.edges { fill: none; stroke: #7c85ab; stroke-width: 3 }
.glass { fill: #1c2440 }
.wheel { fill: #8d94ad; stroke: #0b0d18; stroke-width: 2.4 }
