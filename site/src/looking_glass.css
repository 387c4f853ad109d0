/* layout.css says where it hangs. The glass takes 142 of every 156 pixels across. */
.looking-glass { aspect-ratio: 156 / 108 }
canvas { position: absolute; top: 6.48%; left: 4.48%; width: 91.04%; height: 87.04%; border-radius: 12% / 18% }
svg { position: absolute; inset: 0; width: 100%; height: 100% }

rect { fill: none }
.rim { stroke: #2b1a0c; stroke-width: 7 }
.gilt { stroke-width: 5.8 }
.groove { stroke: #6b4218; stroke-width: 2.6 }
.beads { stroke: #fff0c0; stroke-width: 2; stroke-linecap: round; stroke-dasharray: 0 1 }
g { stroke: #4a2c10; stroke-width: .7 }
