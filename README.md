# The Restless Corn Maze

A first-person maze whose hedges move whenever nobody is looking. Find three lost lanterns, and get back to the gate. You carry two scarecrows, whose gaze freezes everything they face. When you're out, or give up, an overhead replay shows what happened behind your back.

It's a web page written in Stet, and drawn on a 2D canvas. Stet's pages are experimental, and this one has only been tried in Chromium.

    stet run --watch    # serves it, and prints its address
    stet test           # most of the page's tests need Chromium
    stet prove

| To | Press | Or |
|-|-|-|
| Walk forward or backward | ↑ ↓, or W S | Drag up or down |
| Turn | ← →, or A D | Drag sideways |
| Post a scarecrow, or pick one up | Space, F | Use the buttons |
| Turn around | T | Use the button |
| Pause, or switch the sound off | Esc, M | Use the buttons |

Turn your back on a dead end, and it may open. Walk backward to keep a good corridor. Sparks over the corn lead to the lanterns, the moon stays in the north, and the pumpkins never move. The small map shows hedges as you last saw them, so it may be wrong.

There are three sizes, and the browser keeps your best time in each. An address such as `/?maze=12` chooses the first maze, though how it moves depends on where you look.

## The rules

1. No hedge appears or vanishes while you or a posted scarecrow can see any part of its place. Each of you sees about 100°, to any distance, and only hedges and their corners block the view.
2. Each change removes exactly one hedge and adds exactly one.
3. Every cell stays connected to the gate.

The corn moves about once a second, and never grows on top of you or a scarecrow. The border doesn't move. The game pauses when you leave its window.

## What's proved

- **Rule 1,** for every frame of a game (`Game.advance`). Seeing is defined by rays in whole numbers of any size (`can_see`), so the thinnest sliver counts. The two places that change are out of everyone's sight both before the change and after it. Posting or picking up a scarecrow changes no hedge.
- **Rule 2,** for every frame too. Either the maze is as it was, or one hedge has gone, one has grown and the rest are as they were.
- **Rule 3,** for every `Maze` that can exist, so you always have a walk to the gate. It's checked on every change, by a search that's proved to accept all the connected mazes and no others.
- No step goes through a hedge, which is also checked on every step.
- At most two scarecrows are posted, and a game isn't won while a lantern is still lost.

The proofs are about calls that return. They don't rule out a panic, and a maze that never moved would satisfy them.

## What's only tested

- That the corn does move, that it finds a move whenever there is one, and that it doesn't grow on you.
- That a gaze points the way its owner faces, and that `can_see` means what it should. A separate ray caster checks both, and also that nothing hidden is held still.
- That the picture is narrower than the view that holds hedges still, in any shape of window.
- Planting, picking up lanterns and scarecrows, and winning. An autopilot that knows only what it has seen wins in every size, and plays whole games on the page.
- The page itself: its controls, figures and best times, and pixels of the picture, the map and the replay.

The sound's direction and its switch are tested, but nobody has listened to it. The frame rate has only been measured without a GPU. The picture drops its resolution while frames are slow.

## The code

- site/src/rules has the rules and their claims, and no vars or views. Start with field.stet, where the three rules meet.
- site/src/paint draws the first-person picture (scene.stet), the map and the replay.
- The rest of site/src is the page. session.stet has its state, and app.stet its screens.

It uses Stet's look, icons, dialog, toasts and shortcuts. The toasts are restyled as captions. The walking keys are handled by hand, since shortcuts hears presses and not held keys. The lantern's and the scarecrow's icons are drawn by hand, to match the game's own.
