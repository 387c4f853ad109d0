/* layout.css has the parts' sizes and places, and all that depends on the window's shape. */
.hud { font-size: min(var(--look-text), max(15px, var(--hud-rem))); pointer-events: none; user-select: none }

/* A finger on a button is never half of a pinch, wherever the other one is. */
.hud :global(button) { min-height: min(var(--control-height), 44px); pointer-events: auto; touch-action: none }

.flash { position: fixed; inset: 0; background: radial-gradient(#ffe2a0aa, #ffb34733); pointer-events: none; animation: fade .9s ease-out forwards }
@keyframes fade { to { opacity: 0; visibility: hidden } }

.glyphs { display: flex; gap: 4px }

.progress { padding: var(--progress-padding) 18px var(--progress-padding) 14px }
.progress :global(.token) { height: var(--lantern-height) }
.progress p { margin: 0; line-height: 1.3 }
.progress [role=status] { font: 600 calc(1.05 * var(--hud-rem))/1.3 var(--font-heading) }
.progress [role=timer] { color: var(--dim); font-variant-numeric: tabular-nums }

.corner { display: flex; align-items: start; gap: var(--switch-gap) }
.switches { display: grid; gap: var(--switch-gap) }
.switches :global(button) { width: var(--switch-size); height: var(--switch-size) }
.map { margin: 0; padding: var(--map-padding); padding-bottom: calc(2 * var(--map-padding)); background: #12112bf2 }
.map canvas { display: block; width: var(--map-size); height: var(--map-size) }

/* The rest of the layout goes by the map's size, so its words mustn't widen it. */
.map figcaption {
  contain: inline-size;
  margin: 0 calc(-1 * var(--map-padding));
  color: var(--dim);
  font: italic min(.85 * var(--hud-rem), var(--map-size) / 10) var(--font-heading);
  text-align: center;
}

.actions :global(button) { height: auto }
.actions :global(.token) { height: var(--icon-height) }
.readiness { display: grid; place-content: center; width: max(18px, 1.125em); height: var(--icon-height); color: var(--cream); font-weight: 700 }
