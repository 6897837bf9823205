svg { width: clamp(6rem, 18vw, 11rem); height: auto }
.wall { fill: #ece3d2 }
.roof { fill: #9a5b43 }
.tree { fill: #55806a }
.knob { fill: var(--brass) }
.glass { fill: #ffcf6b }
.bars, .slats { fill: none; stroke: var(--night); stroke-width: 1 }
.slats { opacity: 0 }
.shuttered .glass { fill: #5d7ea6 }
.shuttered .slats { opacity: 0.5 }
