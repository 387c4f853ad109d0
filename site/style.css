@import "stet/look";

@palette { color: #ffb347 }

:root {
  --font-heading: "Iowan Old Style", "Palatino Linotype", Palatino, Georgia, serif;
  --font-size: 15px;
  --radius: 12px;
  --night: #12112b;
  --cream: #fff3d9;
  --dim: #c4bbd8;
  --flame: #ffb347;
  --frost: #9fe3ff;
  --rim: #ffffff26;
  --map-size: clamp(120px, 25vmin, 260px);
  --low-mirror-width: clamp(156px, 23vw, 48vh);

  /* What's over the game uses this in place of rem, so its text grows only while there's room. */
  --hud-rem: min(1rem, max(16px, var(--room-for-text)));
  --room-for-text: min(2.2vw, 3.6vh);
}

@media (max-height: 440px) { :root { --room-for-text: min(2.2vw, 5vh) } }
@media (max-width: 640px) and (orientation: portrait) { :root { --room-for-text: min(5vw, 2.7vh) } }

body { background: var(--night) }
main { color: var(--cream) }

/* A late drag to walk backward mustn't pull the page down to reload it, and lose the replay. */
:root:has(.replay) { overscroll-behavior: none }

.first-person { position: fixed; inset: 0; width: 100%; height: 100% }

.glass { border: 1px solid var(--rim); border-radius: 14px; background: #12112bd9; color: var(--cream) }
@media (hover: hover) { button.glass:hover:enabled { background: #2b2752e6 } }
button.glass:disabled { color: #8d86a3; opacity: 1 }

dialog { background: #1a1838; color: var(--cream) }

.token { width: auto; height: 24px; color: #57526f; fill: currentColor; transition: color .5s }
.token.lantern.on { color: var(--flame); filter: drop-shadow(0 0 6px #ffb347aa) }
.token.scarecrow.on { color: var(--frost) }
.token.mirror { color: inherit }

/* Toasts work as captions. Just the newest shows, up in the sky, and a drag goes through it. */
.toasts { --toasts-inset: 16px 0 auto 0; width: min(21 * var(--hud-rem), 100vw - 32px); margin-inline: auto }
.toasts, .toast { pointer-events: none }
.toast { margin-top: 8px; border: 1px solid var(--rim); background: #12112be6; color: var(--cream); font: italic calc(1.1 * var(--hud-rem))/1.3 var(--font-heading); text-align: center }
.toast ~ .toast, .toast button, main:not(.walking) .toasts { display: none }

/* They leave room on each side for the lanterns and the longest goal. */
@media (width > 62.5em) { .toasts { max-width: calc(100vw - 2 * (160px + 12.5 * var(--hud-rem))) } }

/* Where the sky is too narrow they go above the buttons, or beside them, or else under the map. */
@media (max-width: 62.5em) { .toasts { --toasts-inset: auto 0 84px 0 } }
@media (max-height: 440px) and (width > 640px) { .toasts { --toasts-inset: auto auto 16px 16px; max-width: calc(100vw - 380px) } }
@media (max-width: 640px) { .toasts { --toasts-inset: calc(var(--map-size) + 50px) 0 auto 0 } }

/* On a small phone's side, a caption under the map would hide the gate's padlock. */
@media (max-width: 640px) and (orientation: landscape) { .toasts { --toasts-inset: 112px auto auto 10px; max-width: 42vw } }
