.wall, .coat, .ground, .letters, .emblem { transition: opacity 0.6s }
.wall { opacity: 0.72 }
.wall.close { opacity: 1 }
.coat.peeled { opacity: 0 }
.close .coat:not(.studied) :is(.letters, .emblem) { opacity: 0.5 }
.studied .ground { opacity: 0.88 }

.ground { fill-rule: evenodd; opacity: 0.74 }
.rule { stroke: currentColor; stroke-width: 1.6; stroke-dasharray: 46 5 9 3 80 14 22 7; opacity: 0.55 }
.emblem { opacity: 0.8 }

.letters { fill: none; stroke: currentColor; stroke-linecap: square; stroke-linejoin: round }
.painted { opacity: 0.9 }

.holes circle { fill: #1f1512; stroke-width: 0.6 }
.rust { stroke: #b4602c; stroke-width: 1.6; stroke-linecap: round; opacity: 0.55 }

.chalked { stroke-width: 1.3; stroke-linecap: round; stroke-dasharray: 1; animation: chalk 1.2s ease-out }
@keyframes chalk { from { stroke-dashoffset: 1 } }
