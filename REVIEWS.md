# Reviews

## 2027-01-08, at 572564d

The built page was tried in headless Chromium, with a mouse and with emulated touch. There are two bugs, both on touch screens. Nothing broke a rule of the corn, the Husks or the mirror.

### Bugs

**1. A tap that comes just too late to stop a Husk throws the replay away.**

- Input: on a touch screen of 412 by 915, open `/?maze=21`, choose Patch and Haunted, and enter. Walk two cells north and two west, to the lantern, and stand there. About five seconds later a Husk catches her from behind. Tap the middle of **Turn around** 0.15 seconds after that, as a player who's reacting to the heartbeat would.
- Right: she sees "A Husk caught you", and her replay. SPEC.md promises the replay, and she hasn't chosen to leave it. She was aiming at a button of the game.
- Seen: the tap presses **Same maze again**, which is now in that place, though it has hardly begun to fade in. She's at the gate at 0:00 in a new game, and the replay is gone for good. Taps at 0.3 and 0.5 seconds do the same. So does a late tap on **Mirror**, and one on **Post scarecrow** presses **New maze**, which loses the maze as well.
- All three taps also lose the replay at 430 by 932 and 820 by 1180. At 932 by 430, Turn around and Post scarecrow do. At 390 by 844, none does.

**2. On the smallest upright phone, the replay's Sound button is off the screen.**

- Input: on a touch screen of 320 by 568, enter any maze, pause and give up.
- Right: the replay's controls fit the window, as they do with a mouse. README.md says that every screen has a Sound button that shows whether it's on, and 320 by 568 is a size that the owner asks for.
- Seen: Sound and 8× run from x = 305 to 349, outside their panel. Only a blank sliver of Sound shows, and the slider's right end is cut off too. She has to scroll the page sideways to reach them. At 344 wide they're 5 pixels over, and at 360 they're on the screen.

### For the owner to decide

- **Should Q, T, F and M work in a layout that has no Latin letters?** With the key events of a Russian layout, W walks and Space posts, but those four keys do nothing. The buttons still show them.
- **May a refusal replace the caption of a waking?** In the game above, press F as "A Husk wakes in the northeast…" appears. "There’s no scarecrow within reach." replaces it at once. README.md says that the game's other remarks wait until there's been time to read of a waking.
- **Should a caption wait out a pause?** Pause for seven seconds as that caption appears. It's hidden during the pause, and gone afterward, though no game time has passed.

### Tried, and found sound

- The proved rules, against a ray caster written for this review: 150 games in all sizes, with uneven frames and random use of the scarecrows and the mirror. They had 7,091 changes of the corn, 2,750 steps of a Husk and 77 catches. This ran as a test, and not on the built page.
- A haunted and a plain game side by side, pixel by pixel, for 4,260 frames before the first lantern, 870 of them with the mirror up. No Husk showed unless one was in her sight. In real time, over 40 raisings, the mirror was never a frame behind.
- The mirror and the two longest captions in 6,766 sizes of window, with a mouse and by touch. Nothing overlapped or was cut off.
- Half an hour of game time in the Farm, with random keys and with painting stubbed out. It didn't slow down or panic, and its replay opened.
- Wins in two tabs, storage that's corrupt, full or denied, odd and huge numbers after `?maze=`, and stepping both ways through a replay.
- Caps Lock, repeated Escape, M while a switch or the slider has the focus, and a drag that ends over a button.

Not tried: listening to the sound, a real phone, other browsers and other fonts.
