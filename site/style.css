@import "stet/look";

@palette { color: #ffb347 }

:root {
  --font-heading: "Iowan Old Style", "Palatino Linotype", Palatino, Georgia, serif;
  --font-size: 15px;
  --radius: 12px;
  --night: #12112b;
  --cream: #fff3d9;
  --dim: #c4bbd8;
  --flame: #ffb347;
  --frost: #9fe3ff;
  --rim: #ffffff26;
}

body { background: var(--night) }
main { color: var(--cream) }

.first-person { position: fixed; inset: 0; width: 100%; height: 100% }

.glass { border: 1px solid var(--rim); border-radius: 14px; background: #12112bd9; color: var(--cream) }
button.glass:hover:enabled { background: #2b2752e6 }
button.glass:disabled { color: #8d86a3; opacity: 1 }

dialog { background: #1a1838; color: var(--cream) }

.token { width: auto; height: 24px; color: #57526f; fill: currentColor; transition: color .5s }
.token.lantern.on { color: var(--flame); filter: drop-shadow(0 0 6px #ffb347aa) }
.token.scarecrow.on { color: var(--frost) }

/* Where there's room, toasts go in the sky, so that they don't hide the way ahead. */
.toasts { --toasts-inset: auto 0 92px 0; margin-inline: auto }
@media (min-width: 900px) { .toasts { --toasts-inset: 16px 0 auto 0 } }
main:has(.replay) .toasts { display: none }
.toast { border: 1px solid var(--rim); background: #12112bf2; color: var(--cream) }
