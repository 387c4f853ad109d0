.replay {
  --side: 23rem;
  position: fixed;
  inset: 0;
  display: flex;
  align-items: safe center;
  justify-content: center;
  gap: 32px;
  padding: 16px;
  overflow-y: auto;
  background: radial-gradient(circle at 35% 40%, #221d48f5, #0d0c22 75%);
  animation: appear .8s;
}

@keyframes appear { from { opacity: 0 } }

canvas { flex: none; width: min(100dvh - 32px, 100vw - var(--side) - 80px); height: auto; aspect-ratio: 1 }
.side { display: flex; flex-direction: column; gap: 24px; width: var(--side) }

h1 { margin: 0; outline: none; color: var(--flame); font: 700 2.6rem/1.1 var(--font-heading) }
header p { margin: 6px 0 0; font: italic 1.2rem var(--font-heading) }

.figures { display: flex; flex-wrap: wrap; align-items: end; justify-content: space-between; gap: 8px 20px; margin: 0 }
.figures > div + div { margin-left: -10px; padding-left: 9px; border-left: 1px solid var(--rim) }
dt { color: var(--dim); font-size: .85rem }
dd { margin: 0; font: 700 min(1.7rem, 11vw) var(--font-heading); white-space: nowrap }

.transport { display: grid; gap: 10px; padding: 14px; font-variant-numeric: tabular-nums }
.transport input { width: 100% }
.spread { display: flex; flex-wrap: wrap; align-items: center; justify-content: space-between; gap: 4px 0 }
.moves { flex: 1; margin-left: 8px; color: var(--dim); text-align: right }
.spread :global(.sound) { margin: -7px 0 -7px 12px }
.buttons { display: grid; grid-auto-columns: minmax(2.1em, var(--control-height)); grid-auto-flow: column; gap: 2px }
.buttons button { width: auto }
.speeds [aria-pressed=true] { background: #ffb34726; color: var(--flame) }

/* These get narrower before one of them drops to a row of its own. */
.figures > div, .buttons { flex: 1 1 min-content; max-width: max-content }

.legend { display: grid; grid-template-columns: 1fr 1fr; gap: 8px; margin: 0; padding: 0; font-size: .9rem }
.legend li { display: flex; align-items: center; gap: 8px; margin: 0 }
.legend li::before { content: ""; width: 22px; border-top: 5px solid var(--tint); border-radius: 3px }
.legend .dotted::before { border-top-style: dotted; border-radius: 0 }
.legend .husk::before { content: none }
.legend :global(.token) { height: 28px; margin: -3px }

.again { display: grid; grid-template-columns: 1fr 1fr; gap: 10px }
.again button { min-height: max(46px, var(--control-height)); padding-inline: 6px; font-weight: 600; line-height: 1.15; white-space: normal }

@media (max-width: 640px), (max-width: 760px) and (min-height: 441px), (orientation: portrait) {
  .replay { flex-direction: column; justify-content: safe center; gap: 14px }
  .side { display: contents }
  canvas, .side > * { flex: none; width: min(100%, 640px) }
  canvas { max-width: calc(100dvh - 136px) } /* That leaves room for the header. */
  header { order: -1; text-align: center }
  h1 { font-size: 2rem }
}

@media (width < 22.5em) {
  .figures { display: grid; grid-template-columns: 1fr 1fr; text-align: center }
  .figures > div { max-width: none }
  .figures > div + div { margin: 0; padding: 0; border: 0 }
}

@media (max-height: 440px) {
  .side { gap: 8px }
  h1 { font-size: 1.6rem }
  header p { display: none }
}
