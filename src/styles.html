<style>
svg { font: 14px "Liberation Sans", Arial, Helvetica, sans-serif; fill: #33302a }
#breadth_first { color: #1769c4 }
#dijkstra { color: #7b35c1 }
#a_star { color: #d02563 }
.title { font-size: 24px; font-weight: bold }
.name { font-size: 18px; font-weight: bold; fill: currentColor }
.note { fill: #6b6455 }
.outcome { font-size: 30px; font-weight: bold; fill: currentColor }
.heading { font-size: 12px; fill: #6b6455 }
.taken { font-weight: bold; fill: #fff }
.new { font-size: 12px; fill: currentColor }
.banner { font-size: 16px; font-weight: bold }
.reason { font-size: 15px; font-weight: bold; text-anchor: end }
.right { text-anchor: end }
.layer, .list { font-size: 13px; font-weight: bold }
.axis { font-size: 10px; fill: #6b6455 }
.mud, .start { font-size: 11px; font-weight: bold; fill: #fff; text-anchor: middle }
.mud { font-size: 8px; stroke: #7a4a21; stroke-width: 1.6 }
.layer, .axis { stroke: #fff; stroke-width: 4 }
.layer, .axis, .mud { paint-order: stroke; stroke-linejoin: round }
.rank { font-weight: bold; fill: currentColor; text-anchor: middle }
.goal_rank { font-weight: bold; fill: #fff; text-anchor: middle }
.clock { font-size: 20px; font-weight: bold; text-anchor: end }
.trail { stroke: currentColor; stroke-width: 1.5 }
.route, .halo, .hop { fill: none; stroke: currentColor; stroke-linecap: round; stroke-linejoin: round }
.halo { stroke: #fff }
.hop { stroke-width: 2.5; stroke-dasharray: 1 6 }
</style>
