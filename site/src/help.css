.pause { padding: 24px 24px 0 }
h2 { font: 700 min(1.9rem, 10vmin) var(--font-heading) }
ul { display: grid; gap: 6px; padding-left: 1.1em }
b { color: var(--flame) }

/* The tips scroll under the buttons, so the one that has the focus needs no scrolling to. */
footer {
  position: sticky;
  bottom: 0;
  display: grid;
  grid-template-columns: auto 1fr auto;
  gap: 8px;
  margin: 0 -24px;
  padding: 14px 24px 18px;
  border-top: 1px solid var(--rim);
  background: inherit;
  font-size: min(1em, var(--hud-rem));
}

footer :global(button) { min-height: min(var(--control-height), 44px) }
footer button { padding: 4px 8px; line-height: 1.15; white-space: normal }

@media (max-width: 27em) and (orientation: portrait) {
  footer { grid-template-columns: auto 1fr }
  footer .primary { grid-column: span 2 }
}

.how { color: var(--dim); font-size: .9rem }
.with-touch { display: none }

/* Two columns of keys keep the dialog short enough for a laptop. */
.with-keys :global(.shortcuts) { display: grid; grid-template-columns: repeat(auto-fit, minmax(170px, 1fr)); column-gap: 24px }

@media (hover: none) {
  .with-keys { display: none }
  .with-touch { display: block }
}
