.clouds path { stroke: #fff6e2; stroke-width: 14; stroke-linecap: round; opacity: 0.55 }
.interstate { stroke: #9b6a5c }
.trucks { stroke: #f0e2cf }

.darkness { opacity: 0; transition: opacity 1.2s }
.darkness.fallen { opacity: 1 }
