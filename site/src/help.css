h2 { font: 700 1.9rem var(--font-heading) }
ul { display: grid; gap: 6px; padding-left: 1.1em }
b { color: var(--flame) }
footer :global(.sound) { flex: none; margin-right: auto }

.how { color: var(--dim); font-size: .9rem }
.with-touch { display: none }

/* Two columns of keys keep the dialog short enough for a laptop. */
.with-keys :global(.shortcuts) { display: grid; grid-template-columns: repeat(auto-fit, minmax(170px, 1fr)); column-gap: 24px }

@media (hover: none) {
  .with-keys { display: none }
  .with-touch { display: block }
}
