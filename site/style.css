@import "stet/look";
@import "./layout.css";

@palette { color: #ffb347 }

:root {
  --font-heading: "Iowan Old Style", "Palatino Linotype", Palatino, Georgia, serif;
  --font-size: 15px;
  --radius: 12px;
  --night: #12112b;
  --cream: #fff3d9;
  --dim: #c4bbd8;
  --flame: #ffb347;
  --frost: #9fe3ff;
  --rim: #ffffff26;
  --glass-border: 1px;
}

body { background: var(--night) }
main { color: var(--cream) }

/* A late drag to walk backward mustn't pull the page down to reload it, and lose the replay. */
:root:has(.replay) { overscroll-behavior: none }

.first-person { position: fixed; inset: 0; width: 100%; height: 100% }

.glass { border: var(--glass-border) solid var(--rim); border-radius: 14px; background: #12112bd9; color: var(--cream) }
@media (hover: hover) { button.glass:hover:enabled { background: #2b2752e6 } }
button.glass:disabled { color: #8d86a3; opacity: 1 }

dialog { background: #1a1838; color: var(--cream) }

.token { width: auto; height: 24px; color: #57526f; fill: currentColor; transition: color .5s }
.token.lantern.on { color: var(--flame); filter: drop-shadow(0 0 6px #ffb347aa) }
.token.scarecrow.on { color: var(--frost) }
.token.mirror { color: inherit }
