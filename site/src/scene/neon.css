.lights { animation: strike 0.7s steps(1) }
@keyframes strike { 0%, 30% { opacity: 0.15 } 20%, 45% { opacity: 0.7 } 70% { opacity: 1 } }

.tube { fill: none; stroke: currentColor; stroke-linecap: round; stroke-linejoin: round }
.haze { stroke-width: 15; opacity: 0.2 }
.glass { stroke-width: 5.5 }
.core { stroke: #fff; stroke-width: 1.8; opacity: 0.85 }
.name .haze { stroke-width: 8; opacity: 0.28 }
.name .glass { stroke-width: 3.2 }
.name .core { stroke-width: 1.2 }
.dead { stroke: currentColor; stroke-width: 1.6; opacity: 0.45 }

.unread .name { animation: buzz 3.1s steps(1) infinite }
@keyframes buzz { 0%, 66% { opacity: 0.85 } 60% { opacity: 0.45 } }

.window { fill: #ffd98a; stroke: #4a2f28; stroke-width: 4 }
.spill { fill: #ffd98a; opacity: 0.16 }
.emblem { color: color-mix(in srgb, currentColor 60%, white) }

.bulbs {
  fill: none; stroke: currentColor; stroke-width: 7; stroke-linecap: round; stroke-dasharray: 0 15;
  animation: chase 0.9s steps(3) infinite;
}

@keyframes chase { to { stroke-dashoffset: 15 } }

.sails { translate: 0 -348px; rotate: 24deg }

.stars { stroke: #fff; stroke-width: 2; stroke-linecap: round; opacity: 0.8; animation: dusk 2s }
.moon { fill: #fdf3d0; stroke: none }
@keyframes dusk { from { opacity: 0 } }

.passing { animation: pass 9s linear infinite; translate: -2900px }
@keyframes pass { to { translate: 2900px } }

@media (prefers-reduced-motion: reduce) {
  .lights, .unread .name, .bulbs, .passing { animation: none }
}
