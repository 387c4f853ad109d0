# The Restless Corn Maze

This is a first-person maze whose hedges move whenever nobody is looking. You have to find three lost lanterns and get back to the gate. You carry a mirror, and two scarecrows whose gaze freezes everything they face. Afterward, an overhead replay shows what happened behind your back.

It's a web page, written in Stet and drawn on a 2D canvas. To start it, run `stet run --watch` and open the address that it prints.

## How to play

| To | Press | Or |
|-|-|-|
| Walk forward or backward | ↑ ↓, or W S | Drag up or down |
| Turn | ← →, or A D | Drag sideways |
| Post a scarecrow, or pick one up | Space, F | Use the buttons |
| Turn around | T | Use the button |
| Raise the mirror | Q | Use the button |
| Pause, or switch the sound | Esc, M | Use the buttons |

Follow the sparks over the corn, which rise from the lost lanterns. The moon stays in the north, and the pumpkins never move. Turn your back on a dead end and it may open, and walk backward to keep a good corridor.

### A first game

1. Add `/?maze=38` to the address, choose **Patch**, and press **Enter the maze**. A lantern stands at the far end of the path ahead.
2. Press Space to post a scarecrow. The path turns to frost, and a caption says "Frosted corn can’t move while the scarecrow watches it."
3. Hold ↑ to walk straight through the scarecrow, until you read "You found a lantern. Two are still lost."
4. Press T, and let the turn finish. The scarecrow has kept your way home open, so hold ↑ until you read "The gate won’t open without all three lanterns."
5. Go and find the other two, or press Esc and choose **Give up and see the replay** to watch what the corn did meanwhile.

## The rules

### Choosing a game

There are three sizes: the Patch, the Field and the Farm. The **Haunted** switch adds three Husks to any of them. The page loads with the Field chosen and the switch off, and both "New maze" and "Same maze again" keep your choices.

An address such as `/?maze=12` chooses the first maze. A number plants the same hedges and lanterns whether or not it's haunted, though how they move depends on where you look.

### The corn

The corn moves about once a second, and these rules always hold:

1. No hedge appears or vanishes while you or a posted scarecrow can see any part of its place.
2. Each change removes exactly one hedge and adds exactly one.
3. Every cell stays connected to the gate.

The border doesn't move, and no hedge grows on top of you or a scarecrow.

### Seeing

You and each posted scarecrow see about 100°, to any distance. Only hedges and their corners block the view. The picture shows at most 87° of that, or about 60° on an upright phone. The rest is the corner of your eye, which keeps the game the same on every screen.

Seeing in the mirror is seeing, in every rule here. What it shows is held still, goes on your map, and counts as a surprise if it has changed.

### The lanterns and the gate

You find a lantern only from its own cell, within half a cell of it. The gate is chained and padlocked until you have all three, as you can see when you stand against it. You then win by walking up to it.

### The scarecrows

A scarecrow is posted up to 0.7 cells ahead, facing the way that you do. You can pick it up from 0.85 cells, if no hedge is in between.

### The mirror

Every game starts with the mirror down and ready. It stays up for two seconds of game time and is then misted for five, so it's never up for more than two seconds in any seven. Until it's ready again, a press does nothing, and its button counts down the seconds. You walk, turn and use the scarecrows as usual while it's up.

It shows 60° straight behind you, to any distance, and holds about 66°. It's drawn as the main picture is, but what's behind you on your left is on its left, and you aren't in it. It always shows the maze as it is at that moment, and nothing that a hedge hides, so it vanishes without fading.

### The Husks

In a haunted game, three Husks stand asleep in the northeast, northwest and southwest corners. They wake in that order, two seconds of game time after you find your first, second and third lantern. A sleeping Husk never moves or catches. Husks hold no hedge, and block neither your sight nor your way.

A cell is watched while you or a posted scarecrow stands in it or sees any part of it. The outside of its hedge doesn't count. A Husk is ready once its cell has been unwatched for 0.7 seconds on end, since it woke or last stepped. It then considers the next cell on the shortest walk to yours, as the hedges stand now.

- If that's your cell, it catches you from where it stands, which ends the game.
- Otherwise, if that cell is watched or holds another Husk, it waits, still ready.
- Otherwise it steps to that cell's middle, at once.

A game is played in frames, one for each picture, and a wait may run over by a frame. In each you move first, then the Husks in waking order, and then the corn. Winning comes before being caught. Nothing moves after a catch, even in that frame, or the corn could close the gap that you were caught through.

These rules always hold:

1. No Husk moves or catches while its cell is watched, or steps into a watched cell. You never see one move.
2. No Husk steps or catches through a hedge, and no two share a cell.
3. A player who uses the scarecrows well can win in every size.

### Seeing and hearing a Husk

Asleep, a Husk hangs its head. Awake, it reaches for you and its eyes glow, though one that wakes in your sight lifts its head and arms only once you look away. It's frosted while a scarecrow watches its cell, even in its sleep. Nothing of it shows from a cell that you can't see.

You hear each step from its side, and louder when it's near. While an awake Husk is unwatched and at most three steps' walk away, a heart beats and the picture's edges redden. The red fades in and out, so it never flashes.

### The map

The small map shows the whole of each gaze, including the mirror's, and the hedges that a scarecrow holds. It shows other hedges as you saw them in the last 25 seconds, so it may be wrong.

It shows a Husk that's being watched. Otherwise it marks where that Husk was last watched, for 25 seconds or until that cell is watched without it, and gives away nothing else.

### Captions

Captions tell you when each Husk wakes. They and the pause dialog teach you to look at it, walk backward, and post a scarecrow facing it. Other remarks wait until there's been time to read of a waking, but a refusal, such as "There’s no scarecrow within reach.", answers your press at once.

### Pausing and the replay

The game pauses when you leave its window. You can give up from the pause dialog, which takes no time and moves no hedge.

The replay ends just where its game did, whether you won, gave up or were caught, even if you posted or picked up a scarecrow in the last instant. It shows each gaze, including the mirror's. It shows the Husks as asleep, held (by you or a scarecrow) or loose, and rings the one that caught you. It starts at once, at 2× or at the speed that you last chose.

After a win or a catch, "New maze" and "Same maze again" ignore any tap, click or key that went down before it or in the next second, however long it's held. After giving up there's no wait.

### Best times, and what's saved

The browser keeps your best time in each size, and haunted games have their own. Only a win saves a time. It counts even if you used the mirror or chose "Same maze again", since learning a maze is fair play. A stored time below zero counts as no best, and the others stand. If the stored text can't be read, there are no bests.

The sound's switch is kept too, but a reload loses the game and its replay.

### Sound

M switches the sound on every screen and in the pause dialog, and each has a Sound button that shows whether it's on. Switching it off silences the game within a tenth of a second, even from another tab. A sound that was playing or due doesn't come back, and once it's on again, new ones are as loud as ever.

### Keyboards and the mouse

Opposite keys cancel out, and a key that's pressed with Ctrl, Alt or Meta doesn't steer. Only the left mouse button steers or presses the buttons. A very short drag does nothing, and one of 56 pixels is full speed.

On a French keyboard, whose Q turns you left, the key above it raises the mirror. In a layout without Latin letters, F, T, Q and M are the keys in those places on a US keyboard. Greek, Hebrew and Bulgarian type `;`, `/` or `,` where Q is, so a Latin layout that does the same, such as Programmer Dvorak, has that as a second mirror key.

### Zoom

You can zoom the title, the pause dialog and the replay. A phone undoes that as soon as you walk again, and where a browser won't, pinching the picture does. Steering with one finger and tapping with another never zooms or stops you.

### Windows and fonts

These rules hold in any window from 320 by 568 or 568 by 320 upward, at browser font sizes from 16 to 24, in Liberation or DejaVu fonts.

- The caption, the mirror, the map, the lanterns and clock, and each button show whole and overlap no other. Their text stops growing where there's no room.
- The mirror's glass is at least 140 pixels wide, and leaves the center of the picture clear.
- The replay's controls stay inside their panel, its figures stand apart, and it never scrolls sideways.
- The pause dialog opens on its heading, and its tips scroll under its buttons.

## Limits

- Stet's pages are experimental, and this one has only been tried in Chromium.
- With large text in a low window, the replay's maze can be tiny: 35 pixels at font size 24 and 667 by 375.
- A caption can run out during a pause, and can be selected.
- The action keys don't work with Shift down.
- High-contrast themes aren't catered for.

## What's proved

`stet prove` checks these for every game. What you see means what you see at the end of a frame. The proofs share three gaps:

- They're about the game's rules, and not the page's keys, buttons or pictures.
- Their seconds are those of the game's clock. That it keeps time is only tested, and it runs slow below ten frames a second.
- They don't rule out a crash, and they'd still hold if the corn, the Husks or you never moved.

**The corn** (field.stet, maze.stet and game.stet)

- Its three rules hold, and nothing but a frame changes a hedge. The thinnest sliver counts as seen, whether before the change or after it.
- The third rule is checked on every change, by a search that's proved to accept all the connected mazes and no others. So neither you nor a lost lantern is ever shut in.
- No hedge grows while you or a scarecrow is within 0.35 cells of any part of its place.

**You, the scarecrows and the lanterns** (game.stet and records.stet)

- You never walk through a hedge. That's checked on every step.
- At most two scarecrows are posted, and you can always post one that you carry. It faces the way that you did, and neither moves nor turns until it's picked up.
- You can pick up a scarecrow just when it's within reach, with no hedge on the straight line to it. You take one at a time.
- A game starts with three lanterns lost. One is found just when a frame ends with you in its cell and within half a cell of it, and it's never lost again.
- You win only in the gate's cell, with all three lanterns. Reaching the gate with all three does win, unless you've already been caught.
- After a win or a catch, later frames change nothing.
- A best time is replaced only by a quicker one.

**The mirror** (game.stet)

- It starts down, and never rises by itself. A press raises it unless it rose in the last seven seconds, and then the press changes nothing.
- It stays up for two seconds, to within a thousandth, and never longer.

**The Husks** (haunt.stet)

- In a frame, a Husk stays where it is, or takes one step through a gap, from an unwatched cell into an unwatched one. Nothing but a frame changes a Husk.
- A Husk catches you only from an unwatched cell that has a gap into yours. Neither it nor the corn moves in that frame, and you never both win and are caught.
- No two share a cell, and none changes its posture while you watch its cell.
- Each sleeps at least until you've found its lantern. None steps or catches unless it's awake and has waited 0.7 seconds, to within a thousandth.

**The replay** (film.stet and outing.stet)

- It's a series of true snapshots of the game, in order, and none is changed later.
- It misses no change of the maze or step of a Husk, and is never 0.04 seconds behind the game.
- However the game ended, its last snapshot shows that end. Giving up changes nothing in the game.
- The corn's moves that it lists are just those that happened, at their true times, and its count of them matches each snapshot.

**The page** (app.stet) can't get round the rules. The compiler checks that it moves a hedge or a Husk only by playing a frame, which the replay records. Only the first-person picture plays frames, and only the title and the replay's two exits start a game. The one gap is current.stet, which holds the game and could put another in its place. It just passes calls on, and is only tested.

## What's only tested

`stet test` runs the tests, most of which need Chromium. `stet test --scripts` also runs those in test/, which need Python and the Liberation and DejaVu fonts.

- **Sight.** Tests check how wide each gaze is and which way it points, and that each picture is narrower than its gaze. A separate ray caster checks which hedges and cells are seen, that nothing hidden is held, and that what the mirror shows goes on the map.
- **The corn.** Tests check that it does move, and finds a move whenever there is one. Six games without the mirror are compared, frame by frame, with a record of how they go.
- **Getting about.** Tests cover planting, walking, distances, where a scarecrow is posted, how far you can reach, which of two is picked up, and how close you must get to the gate.
- **The Husks.** A plain model checks that they wake, step and catch on time and by the shortest walk, and that a wait starts afresh. It also checks the map's marks and the warning.
- **Winning.** An autopilot that knows only what it has seen wins in every size. A player who posts scarecrows at the Husks wins three chosen haunted mazes of each size within two minutes, and doesn't without them.
- **The page.** Tests play whole games and the first game above, and read back the controls, words and pixels. They check that your own time is compared with the right best and saved, that the replay is filmed and played to its end, and that its exits ignore an early press.
- **The device.** Scripts try the tightest windows and some random ones in both fonts, zoom by emulated touch, other keyboards, the right mouse button and a lost focus. One records the sound, and checks it sample by sample.

Nobody has listened to the sound or tried a real phone, and the title's legibility has only been checked by eye. The frame rate has only been measured without a GPU. The picture drops its resolution while frames are slow.

## The code

- site/src/rules has the rules and their claims. Start with field.stet, where the corn's three rules meet. watchers.stet says who sees what, haunt.stet has the hunt, and outing.stet keeps a game and its film together.
- site/src/paint draws the first-person picture and the mirror's (scene.stet), the map and the replay.
- The rest of site/src is the page. current.stet holds its game, choices.stet the title's choices, and session.stet which screen is showing.
- site/layout.css says where each part of the game goes, in each shape of window.
- The page's tests share visits.tests, pilot.tests, presses.tests and fit.tests. The scripts share the rig in test/device.

Some checks look like copies, and must stay apart from the code that they check: the spec functions, the plain numbers in claims, haunt_model.tests, the ray caster `edges_along`, and `reflected`.

The page uses Stet's look, icons, dialog, shortcuts and toasts, which are restyled as captions. The walking keys are handled by hand, since shortcuts hears presses and not held keys. It leaves out extra/zoomable, since the browser's own zoom enlarges the text as well as the pictures. The lantern's, the scarecrow's, the mirror's and the Husk's icons are drawn by hand, to match the game's own.
