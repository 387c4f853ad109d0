/*
 * Where each part of the game goes, in each shape of window. How a part looks is in the stylesheet
 * beside its view. test/fit_game.py and captions.tests check that nothing overlaps.
 *
 * The progress (her lanterns, goal and clock) is always at the top left, the corner (two switches
 * and the map) at the top right, and the buttons at the bottom. The other two parts move:
 *
 *   Shape      Window                          Mirror               Caption
 *   Wide       over 62.5em across              under the progress   in the sky
 *   Middling   narrower than that              under the progress   above the buttons
 *   Low        up to 440px high                beside the corner    beside the buttons
 *   Upright    up to 640px across, portrait    above the buttons    under the corner
 *   Sideways   up to 640px across, landscape   beside the corner    under the progress
 *
 * If a window has several of these shapes, the last wins. A plain length in a place is a gap.
 */

/* ---- The parts' sizes ---- */

:root {
  /* What's over the game uses this in place of rem, so its text grows only while there's room. */
  --hud-rem: min(1rem, max(16px, var(--room-for-text)));
  --room-for-text: min(2.2vw, 3.6vh);

  /* The parts are drawn at these sizes, and their neighbors move if one changes. */
  --edge: 16px;
  --progress-padding: 10px;
  --lantern-height: 34px;
  --switch-size: 42px;
  --switch-gap: 8px;
  --map-size: clamp(120px, 25vmin, 260px);
  --map-padding: 4px;
  --button-padding: 12px;
  --icon-height: 24px;

  /* These are measured, in the widest fonts. If what one allows for grows, raise it by hand. */
  --longest-goal: calc(12.5 * var(--hud-rem));
  --beside-goal: 148px;                               /* The edge, the lanterns and the padding */
  --goal-and-clock: calc(2.75 * var(--hud-rem));      /* A line for each */
  --wrapped-goal: 50px;                               /* Two lines, and the gap above them */
  --wrapped-label: calc(4px + 2 * var(--hud-rem));    /* The same, for a button's label */
  --map-words: 26px;
  --unlabeled-buttons: 348px;                         /* The whole row, with its keys */

  /* These follow from the rest. */
  --borders: calc(2 * var(--glass-border));
  --progress-frame: calc(2 * var(--progress-padding) + var(--borders));
  --corner-width: calc(var(--switch-size) + var(--switch-gap) + var(--map-size) + 2 * var(--map-padding) + var(--borders));
  --corner-height: calc(var(--map-size) + var(--map-words) + 3 * var(--map-padding) + var(--borders));
  --button-height: calc(var(--icon-height) + 2 * var(--button-padding) + var(--borders));
}

/* ---- The forms that the progress and the buttons take, as the room runs out ---- */

.hud .progress { display: flex; align-items: center; gap: 14px }
.hud .actions { display: flex; justify-content: center; gap: 10px }
.hud .actions button { gap: 10px; padding: var(--button-padding) 16px }

/* This makes room for four buttons that show their keys. */
@media (hover: hover) and ((width <= 800px) or (height <= 440px)) {
  .hud .actions { gap: 6px }
  .hud .actions button { gap: 5px; padding-inline: 8px; font-size: calc(.85 * var(--hud-rem)) }
}

@media (width <= 640px), (hover: none) {
  .hud kbd { display: none }
}

/* The buttons move under the thumb, and leave the path clear. */
@media (height <= 440px) {
  .hud .actions { justify-content: end }
  .hud .actions .label { display: none }
}

/* The buttons share the whole width, and each has its label under its icon. */
@media (width <= 640px) {
  :root { --edge: 10px; --lantern-height: 26px; --button-padding: 10px }
  .hud .progress { gap: 6px }
  .hud .actions { gap: 6px }
  .hud .actions svg { height: var(--icon-height) }

  .hud .actions button {
    flex: 1;
    flex-direction: column;
    justify-content: start;
    gap: 4px;
    padding-inline: 2px;
    font-size: calc(.85 * var(--hud-rem));
    line-height: 1.15;
    white-space: normal;
  }
}

/* ---- Their places. The caption's is measured from the window, and the others' from .hud. ---- */

.hud { position: fixed; inset: var(--edge) }
.hud .progress { position: absolute }
.hud .corner { position: absolute; right: 0 }
.hud .actions { position: absolute; inset: auto 0 0 }
.hud .looking-glass { position: absolute; inset: var(--mirror-inset); width: var(--mirror-width) }
.captions { width: min(21 * var(--hud-rem), 100vw - 32px); margin-inline: auto }

/* Wide and Middling */
:root {
  --mirror-width: clamp(156px, 22vw, 40vh);
  --mirror-inset: calc(var(--progress-frame) + var(--goal-and-clock) + 10px) auto auto 0;
}

/* Wide. The caption is centered, so it leaves room for the progress on both sides. */
@media (width > 62.5em) {
  .captions {
    --toasts-inset: var(--edge) 0 auto 0;
    max-width: calc(100vw - 2 * (var(--beside-goal) + var(--longest-goal) + 12px));
  }
}

/* Middling. Large text makes the buttons taller, and takes some of the gap. */
@media (width <= 62.5em) {
  .captions { --toasts-inset: auto 0 calc(var(--edge) + var(--button-height) + 18px) 0 }
}

/* Low. The mirror is 10px from the window's top, and the goal wraps sooner than reach it. */
@media (height <= 440px) and (width > 640px) {
  :root {
    --room-for-text: min(2.2vw, 5vh);
    --mirror-width: clamp(156px, 23vw, 48vh);
    --mirror-inset: calc(10px - var(--edge)) calc(var(--corner-width) + 6px) auto auto;
  }

  .hud .progress { max-width: calc(100% - var(--corner-width) - 6px - var(--mirror-width) - 6px) }

  .captions {
    --toasts-inset: auto auto var(--edge) var(--edge);
    max-width: calc(100vw - 2 * var(--edge) - var(--unlabeled-buttons));
  }
}

/* Upright. The goal and the clock go under the lanterns. */
@media (width <= 640px) and (orientation: portrait) {
  :root {
    --room-for-text: min(5vw, 2.7vh);
    --above-buttons: calc(var(--button-height) + var(--wrapped-label) + 6px);
    --mirror-width: clamp(156px, 25vh, 50vw);
    --mirror-inset: auto auto var(--above-buttons) 0;
  }

  .hud .progress { flex-direction: column; align-items: start; max-width: calc(100% - var(--corner-width) - 10px) }
  .captions { --toasts-inset: calc(var(--edge) + var(--corner-height)) 0 auto 0 }

  /* One that's also low is too small for the game to fit. Its mirror lines up with the corner. */
  @media (height <= 440px) {
    :root { --mirror-inset: auto calc(var(--corner-width) + 12px) calc(var(--above-buttons) - var(--edge)) auto }
  }
}

/*
 * Sideways. A caption under the corner would hide the gate's padlock, so it's under the progress.
 * There the clock moves up beside the lanterns, to leave the goal a second line.
 */
@media (width <= 640px) and (orientation: landscape) {
  :root {
    --mirror-width: clamp(156px, 23vw, 48vh);
    --mirror-inset: 0 calc(var(--corner-width) + 12px) auto auto;
    --progress-height: calc(var(--progress-frame) + var(--lantern-height) + var(--wrapped-goal));
  }

  .hud .progress { display: grid; grid-template-columns: auto 1fr; max-width: calc(100% - var(--corner-width) - 12px - var(--mirror-width) - 6px) }
  .hud .progress .words { display: contents }
  .hud .progress [role=status] { grid-area: 2 / span 2 }
  .hud .progress [role=timer] { text-align: right }
  .captions { --toasts-inset: calc(var(--edge) + var(--progress-height) + 4px) auto auto var(--edge); max-width: 42vw }
}
