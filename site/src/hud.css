.hud { position: fixed; inset: 16px; font-size: min(var(--look-text), max(15px, var(--hud-rem))); pointer-events: none; user-select: none }

/* A finger on a button is never half of a pinch, wherever the other one is. */
.hud :global(button) { min-height: min(var(--control-height), 44px); pointer-events: auto; touch-action: none }

.flash { position: fixed; inset: 0; background: radial-gradient(#ffe2a0aa, #ffb34733); pointer-events: none; animation: fade .9s ease-out forwards }
@keyframes fade { to { opacity: 0; visibility: hidden } }

.glyphs { display: flex; gap: 4px }

.progress { position: absolute; display: flex; align-items: center; gap: 14px; padding: 10px 18px 10px 14px }
.progress :global(.token) { height: 34px }
.progress p { margin: 0; line-height: 1.3 }
.progress [role=status] { font: 600 calc(1.05 * var(--hud-rem))/1.3 var(--font-heading) }
.progress [role=timer] { color: var(--dim); font-variant-numeric: tabular-nums }

.corner { position: absolute; right: 0; display: flex; align-items: start; gap: 8px }
.switches { display: grid; gap: 8px }
.switches :global(button) { width: 42px; height: 42px }
.map { margin: 0; padding: 4px 4px 8px; background: #12112bf2 }
.map canvas { display: block; width: var(--map-size); height: var(--map-size) }

/* The rest of the layout goes by the map's size, so its words mustn't widen it. */
.map figcaption {
  contain: inline-size;
  margin: 0 -4px;
  color: var(--dim);
  font: italic min(.85 * var(--hud-rem), var(--map-size) / 10) var(--font-heading);
  text-align: center;
}

.actions { position: absolute; inset: auto 0 0; display: flex; justify-content: center; gap: 10px }
.actions :global(button) { gap: 10px; height: auto; padding: 12px 16px }
.readiness { display: grid; place-content: center; width: max(18px, 1.125em); height: 24px; color: var(--cream); font-weight: 700 }

/* This makes room for four buttons that show their keys. */
@media (hover: hover) and ((max-width: 800px) or (max-height: 440px)) {
  .actions { gap: 6px }
  .actions :global(button) { gap: 5px; padding-inline: 8px; font-size: calc(.85 * var(--hud-rem)) }
}

@media (max-width: 640px) {
  .hud { inset: 10px }
  .progress { flex-direction: column; align-items: start; gap: 6px; max-width: calc(100% - var(--map-size) - 70px) }
  .progress :global(.token) { height: 26px }
  .actions { gap: 6px }
  .actions :global(button) { flex: 1; flex-direction: column; justify-content: start; gap: 4px; padding: 10px 2px; font-size: calc(.85 * var(--hud-rem)); line-height: 1.15; white-space: normal }
  .actions :global(svg) { height: 24px }
}

@media (max-width: 640px), (hover: none) {
  .hud :global(kbd) { display: none }
}

/* On a phone that's on its side, the buttons move under the thumb and leave the path clear. */
@media (max-height: 440px) {
  .actions { justify-content: end }
  .actions :global(.label) { display: none }
}

/* The goal wraps sooner than reach the mirror's place. */
@media (max-height: 440px) and (width > 640px) {
  .progress { max-width: calc(100% - var(--map-size) - var(--low-mirror-width) - 72px) }
}

/* Here the caption is just below, so the clock moves up to leave the goal a second line. */
@media (max-width: 640px) and (orientation: landscape) {
  .progress { display: grid; grid-template-columns: auto 1fr; align-items: center; max-width: calc(100% - var(--map-size) - var(--low-mirror-width) - 78px) }
  .progress .words { display: contents }
  .progress [role=status] { grid-area: 2 / span 2 }
  .progress [role=timer] { text-align: right }
}
