<style>
  text { font: 13px sans-serif; fill: #222 }
  .verdict { font-size: 18px; font-weight: bold }
  .heading { font-weight: bold }
  .tick { font-size: 11px; fill: #666 }
  .span { fill: #666 }
  .middle { text-anchor: middle }
  .end { text-anchor: end }
  text.bad { fill: #c01818; font-weight: bold }
  polyline { fill: none; stroke-linejoin: round }
  .grid { stroke: #e6e6e6 }
  .earth { fill: #e4dcc6; stroke: none }
  .ground { stroke: #7a6536; stroke-width: 1.5 }
  .limit { stroke: #c77700; stroke-width: 1.2; stroke-dasharray: 6 4 }
  .empty { stroke: #888; stroke-width: 1 }
  .loaded { stroke: #111; stroke-width: 1.2 }
  .lowest { stroke: #1463c8; stroke-width: 1.8 }
  .tower { stroke: #444; stroke-width: 4 }
  .lifted { stroke: #c01818; stroke-width: 4 }
  .leader { stroke: #666; stroke-width: 0.7 }
  .low { fill: #e02020; fill-opacity: 0.22 }
  .load { fill: #111 }
</style>
