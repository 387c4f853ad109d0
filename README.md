# The Restless Corn Maze

A first-person maze whose hedges move whenever nobody is looking. Find three lost lanterns, and get back to the gate. You carry two scarecrows, whose gaze freezes everything they face. When you're out, or give up, an overhead replay shows what happened behind your back. In a haunted game, three Husks also hunt you whenever nobody is looking.

It's a web page written in Stet, and drawn on a 2D canvas. Stet's pages are experimental, and this one has only been tried in Chromium.

    stet run --watch    # serves it, and prints its address
    stet test           # most of the page's tests need Chromium
    stet test --scripts # also tries sound, zoom, fonts and keyboards, which needs Python, Liberation and DejaVu
    stet prove

| To | Press | Or |
|-|-|-|
| Walk forward or backward | ↑ ↓, or W S | Drag up or down |
| Turn | ← →, or A D | Drag sideways |
| Post a scarecrow, or pick one up | Space, F | Use the buttons |
| Turn around | T | Use the button |
| Raise the mirror | Q | Use the button |
| Pause, or switch the sound off | Esc, M | Use the buttons |

In a layout without Latin letters, F, T, Q and M are the keys in those places on a US keyboard. Greek, Hebrew and Bulgarian type `;`, `/` or `,` where Q is, so that key also raises the mirror in the rare Latin layout that does the same, such as Programmer Dvorak.

Turn your back on a dead end, and it may open. Walk backward to keep a good corridor. Sparks over the corn lead to the lanterns, the moon stays in the north, and the pumpkins never move. The small map shows the hedges that a scarecrow holds, and others as you saw them in the last 25 seconds, so it may be wrong.

There are three sizes, and the browser keeps your best time in each. An address such as `/?maze=12` chooses the first maze, though how it moves depends on where you look.

## The rules

1. No hedge appears or vanishes while you or a posted scarecrow can see any part of its place. Each of you sees about 100°, to any distance, and you also see behind you while your mirror is up. Only hedges and their corners block the view.
2. Each change removes exactly one hedge and adds exactly one.
3. Every cell stays connected to the gate.

The corn moves about once a second, and never grows on top of you or a scarecrow. The border doesn't move. The game pauses when you leave its window.

A scarecrow is posted up to 0.7 cells ahead, and can be picked up from 0.85 cells if no hedge is in between. A lantern is found only from its own cell, within half a cell of it. You win by walking up to the gate with all three.

- You hold about 100° still, and the map shows all of it, though the picture is at most 87° wide, and about 60° on an upright phone. The rest is the corner of your eye, and it keeps the game the same on every screen.
- A reload loses the game and its replay, since games are short. The best times and the sound's switch are kept.
- A stored best time that's below zero counts as no best, and the others stand.
- A time after "Same maze again" counts as a best. Learning a maze is fair play.
- Switching the sound off silences the game within a tenth of a second, even if it's done in another tab. A sound that was playing or due doesn't come back, and once it's on again, new ones are as loud as ever.
- M switches the sound on every screen, and in the pause dialog. Each has a Sound button that shows whether it's on.
- After a win or a catch, "New maze" and "Same maze again" ignore any tap, click or key that went down before it or in the next second, however long it's held. After giving up there's no wait.
- A replay ends just where its game did, whether you won, gave up or were caught, even if you posted or picked up a scarecrow in the last instant. Giving up takes no time, and moves no hedge.
- You can zoom the title, the pause dialog and the replay. A phone undoes that as soon as you walk again, and where a browser won't, pinching the picture does. Steering with one finger and tapping with another never zooms or stops you.
- The caption, the mirror, the map, the lanterns and clock, and each button show whole and overlap no other, in any window from 320 by 568 or 568 by 320 upward. That holds at browser font sizes from 16 to 24, in Liberation or DejaVu fonts, and isn't promised for others. Their text stops growing where there's no room.
- In those windows and fonts, the replay's controls stay inside their panel, its figures stand apart, and it never scrolls sideways. The pause dialog opens on its heading, and its tips scroll under its buttons.
- The gate is chained and padlocked until you have all three lanterns, and you can see that when you stand against it.

These are its limits:

- A refusal answers your press at once, even over the caption of a waking.
- A caption can run out during a pause, and can be selected.
- The action keys don't work with Shift down.
- High-contrast themes aren't catered for.

## The mirror

In every game you carry a hand mirror. Q or **Mirror** raises it for two seconds of game time, and it's then misted for five. Pressing does nothing while it's up or misted, and the button counts down the seconds until it's ready. On a French keyboard, whose Q turns you left, use the key above that one. Each game starts with it down and ready. You walk, turn and use the scarecrows as usual while it's up, and best times count whether you used it or not.

It shows 60° straight behind you, to any distance, drawn as the main picture is. What's behind you on your left is on its left, and you aren't in it.

**Seeing in the mirror is seeing.** Otherwise you could watch a hedge change or a Husk move in it, which the rules forbid.

- While it's up, it holds the hedges and the Husks that it shows, just as your eyes do. A Husk that it has held has to wait afresh, and gives no warning until the mirror leaves it.
- The hedges and Husks that you see in it go on your map, and a hedge that has changed counts as a surprise.
- The map and the replay show its gaze along with yours.
- Like your eyes, it holds and maps a little more than its picture shows: about 66°.

**These always hold:**

1. It shows the maze as it is at that moment, and nothing that a hedge hides. So it vanishes the moment it's down, and doesn't fade.
2. It's never up for more than two seconds of game time in any seven.
3. A game in which you never raise it plays exactly as it did before there was one.

In any window from 320 by 568 or 568 by 320 upward, its glass is at least 140 pixels wide. It leaves the center of the main picture clear.

## Haunted games

**Haunted** is a switch on the title screen, for any size. It's off when the page loads, and "Same maze again" keeps it. A maze's number plants the same hedges and lanterns either way, and the corn keeps its three rules. Haunted games have their own best times.

**Waking.** Three Husks stand asleep in the northeast, northwest and southwest corners. They wake in that order, each two seconds of game time after you find your first, second and third lantern. A sleeping Husk never moves or catches.

**Watching.** A cell is watched while you or a posted scarecrow stands in it, or sees any part of it with the gaze that holds hedges, which includes your mirror's. The outside of its hedge doesn't count. Husks hold no hedge, and block neither your sight nor your way.

**Hunting.** A Husk is ready once its cell has been unwatched for 0.7 seconds on end, since it woke or last stepped. It then considers the next cell on the shortest walk to yours, as the hedges stand now.

- If that's your cell, it catches you from where it stands. That ends the game, and saves no time.
- Otherwise, if that cell is watched or holds another Husk, it waits, still ready.
- Otherwise it steps to that cell's middle, at once.

In a frame you move first, then the Husks in waking order, and then the corn. Winning comes before being caught. A wait may run over by a frame.

**These always hold:**

1. No Husk moves or catches while its cell is watched, or steps into a watched cell. You never see one move.
2. No Husk steps or catches through a hedge, and no two share a cell.
3. A player who uses the scarecrows well can win in every size.

**What you see and hear.**

- Asleep, a Husk hangs its head. Awake, it reaches for you, and its eyes glow. It's frosted while a scarecrow watches its cell, even in its sleep. Nothing of it shows from a cell that you can't see.
- You hear each step, from its side, and louder when it's near.
- While an awake Husk is unwatched and at most three steps' walk away, a heart beats and the picture's edges redden. The red fades in and out, so it never flashes.
- Captions tell you when each wakes, and teach you to look at it, walk backward, and post a scarecrow facing it. So does the pause dialog. The game's other remarks, apart from a refusal, wait until there's been time to read of a waking.
- The map shows a Husk that's being watched. Otherwise it marks where that Husk was last watched, for 25 seconds or until that cell is watched without it. It gives away nothing else.
- The replay shows all three as asleep, held (by you or a scarecrow) or loose, and rings the one that caught you.

Two cases follow from the rules that always hold:

- If a Husk wakes while you're looking at it, only its eyes light up. It lifts its head and arms once you look away, since you never see one move.
- Nothing moves after a catch, even in that frame. Otherwise the corn could close the gap, and the replay would end on a catch through a hedge.

## What's proved

A game is played in frames, one for each picture that's drawn. In the rules below, what you see is what you see at the end of a frame, with your eyes or in your raised mirror.

The proofs share these gaps:

- They're about the game's rules, and not the page. That each key and button does the right thing, and that the pictures show the game as it is, are only tested.
- Their seconds are those of the game's clock, which moves on once a frame. That it keeps time is only tested, and it runs slow below ten frames a second.
- They don't rule out a crash, and they'd still hold if the corn, the Husks or you never moved.

**The corn** (field.stet, maze.stet and game.stet)

- **Rule 1.** No hedge appears or vanishes where you or a scarecrow can see, either before the change or after it. The thinnest sliver counts as seen. How wide a gaze is, and which way it points, are only tested.
- **Rule 2.** In a frame, either the maze stays as it was, or just one hedge goes and one grows. Nothing but a frame changes a hedge.
- **Rule 3.** Every cell always has a walk to the gate, so neither you nor a lost lantern is ever shut in. That's checked on every change, by a search that's proved to accept all the connected mazes and no others.
- No hedge grows while you or a scarecrow is within 0.35 cells of any part of its place.

**You, the scarecrows and the lanterns** (game.stet)

- You never walk through a hedge. That's checked on every step.
- At most two scarecrows are posted, and you can always post one that you carry. It faces the way that you did, and neither moves nor turns until it's picked up.
- You can pick up a scarecrow just when it's within reach, with no hedge on the straight line to it. You take one at a time.
- A game starts with three lanterns lost. One is found just when a frame ends with you in its cell and within half a cell of it, and it's never lost again.
- You win only in the gate's cell, with all three lanterns. Reaching the gate with all three does win, unless you've already been caught. How close you have to get is only tested.
- After a win or a catch, later frames change nothing.
- A best time is replaced only by a quicker one (records.stet). That your own time is the one that's compared, with the best for the same size and kind of game, and that it's saved, are only tested.

**The mirror** (game.stet)

- A game starts with it down and ready. A press raises it unless it rose in the last seven seconds, and then the press changes nothing. It never rises by itself.
- It stays up for two seconds, to within a thousandth, and never longer. So it's never up for more than two seconds in any seven.

**The Husks** (haunt.stet)

- In a frame, a Husk stays where it is, or takes one step through a gap, from an unwatched cell into an unwatched one. Nothing but a frame changes a Husk.
- A Husk catches you only from an unwatched cell that has a gap into yours. Neither it nor the corn moves in that frame, and you never both win and are caught.
- No two share a cell, and none changes its posture while you watch its cell.
- The first sleeps at least until you've found one lantern, the second until two, and the third until three. That each wakes two seconds later is only tested.
- None steps or catches unless it's awake and has waited 0.7 seconds, to within a thousandth. That the wait starts afresh when it wakes, steps or is watched is only tested.

**The replay** (film.stet and outing.stet)

- It's a series of true snapshots of the game: its time, hedges, lanterns, scarecrows and Husks, and you and your mirror. They're in order, and none is changed later.
- It misses no change of the maze or step of a Husk, and is never 0.04 seconds behind the game.
- Whether you won, were caught or gave up, its last snapshot is the game as it ended. Giving up changes nothing in the game. That the page takes that snapshot when you give up, and plays as far as it, is only tested.
- The corn's moves that it lists are just those that happened, at their true times. Its count of them always matches the snapshot for that moment.

**The page can't get round the rules** (app.stet). The compiler checks that the page moves a hedge or a Husk only by playing a frame, which the replay records. Only the first-person picture plays frames, and only the title and the replay's two exits start a game. The one gap is current.stet, which holds the game and could put another in its place. It just passes calls on, and is only tested.

## What's only tested

- That the corn does move, and that it finds a move whenever there is one.
- That a gaze is about 100° wide and points the way its owner faces, that the mirror's is about 66° and points behind you, and that `can_see` means what it should. A separate ray caster checks that, and also that nothing hidden is held still.
- That the picture is narrower than the view that holds hedges still, in any shape of window, and that the mirror's is too.
- That what you see in the mirror goes on your map, and that a game without it plays as before. Six games are compared, frame by frame, with how they went before there was one.
- Planting, walking, measuring distances, where a scarecrow is posted, how far you can reach, and which of two is picked up.
- That a game can be won. An autopilot that knows only what it has seen wins in every size, and plays whole games on the page.
- That the Husks do wake, step and catch on time, and by the shortest walk, and the map's marks and the warning. A plain model checks those in games whose corn moves, with the mirror and without, and the ray caster checks which cells are watched.
- That a haunted game can be won. A player who posts scarecrows at the Husks, and knows only what she sees and hears, wins three chosen mazes of each size within two minutes. Without the scarecrows she doesn't.
- All that the page shows: its controls, pause, figures and best times, how it fits the window, and pixels of the picture, the gate and its padlock, the Husks, the mirror, the red edges, the map and the replay.
- That the replay's exits ignore an early press, by finger, mouse or key, and take a later one.
- How the game, the pause dialog and the replay fit. test/fit_game.py and test/fit_screens.py try the tightest windows of each layout and some drawn ones, with a mouse and by touch, in both fonts and at sizes from 16 to 24.
- Zoom, by emulated touch in test/zoom.py, and other keyboards, in test/keyboards.py and commands.tests. No real phone has been tried.
- That a stored time below zero is dropped.
- The sound's direction, the Husks' steps, the heartbeat and the switch. test/listen.py records the built page's sound, and checks it sample by sample.

That the title is easy to read has only been checked by eye. Nobody has listened to the sound. The frame rate has only been measured without a GPU. The picture drops its resolution while frames are slow.

## The code

- site/src/rules has the rules and their claims, and no vars or views. Start with field.stet, where the three rules meet. The Husks' are in haunt.stet, husk.stet and watch.stet, and the mirror's times in mirror.stet. The page plays through outing.stet, which keeps a game and its film together.
- site/src/paint draws the first-person picture and the mirror's (scene.stet), the map and the replay.
- The rest of site/src is the page. current.stet holds its game, session.stet the rest of its state, and app.stet its screens.

It uses Stet's look, icons, dialog, toasts and shortcuts. The toasts are restyled as captions. The walking keys are handled by hand, since shortcuts hears presses and not held keys. It leaves out extra/zoomable, since the browser's own zoom enlarges the text as well as the pictures. The lantern's, the scarecrow's, the mirror's and the Husk's icons are drawn by hand, to match the game's own.
