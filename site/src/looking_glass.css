/* It hangs under the lanterns and clock. The glass takes 142 of every 156 pixels across. */
.looking-glass { position: absolute; top: calc(32px + 2.75 * var(--hud-rem)); left: 0; width: clamp(156px, 22vw, 40vh); aspect-ratio: 156 / 108 }
canvas { position: absolute; top: 6.48%; left: 4.48%; width: 91.04%; height: 87.04%; border-radius: 12% / 18% }
svg { position: absolute; inset: 0; width: 100%; height: 100% }

rect { fill: none }
.rim { stroke: #2b1a0c; stroke-width: 7 }
.gilt { stroke-width: 5.8 }
.groove { stroke: #6b4218; stroke-width: 2.6 }
.beads { stroke: #fff0c0; stroke-width: 2; stroke-linecap: round; stroke-dasharray: 0 1 }
g { stroke: #4a2c10; stroke-width: .7 }

/* On a phone that's on its side, it goes up in the sky, beside the switches. */
@media (max-height: 440px), (max-width: 640px) and (orientation: landscape) {
  .looking-glass { position: fixed; top: 10px; left: auto; right: calc(var(--map-size) + 82px); width: var(--low-mirror-width) }
}

/* On an upright one, it goes above the buttons. */
@media (max-width: 640px) and (orientation: portrait) {
  .looking-glass { top: auto; bottom: calc(56px + 2 * var(--hud-rem)); width: clamp(156px, 25vh, 50vw) }
}
