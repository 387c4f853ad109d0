# Reviews

## 2027-01-08, at 572564d

The built page was tried in headless Chromium, with a mouse and with emulated touch. There are two bugs, both on touch screens. Nothing broke a rule of the corn, the Husks or the mirror.

### Bugs

**1. A tap that comes just too late to stop a Husk throws the replay away.**

- Input: on a touch screen of 412 by 915, open `/?maze=21`, choose Patch and Haunted, and enter. Walk two cells north and two west, to the lantern, and stand there. About five seconds later a Husk catches her from behind. Tap the middle of **Turn around** 0.15 seconds after that, as a player who's reacting to the heartbeat would.
- Right: she sees "A Husk caught you", and her replay. SPEC.md promises the replay, and she hasn't chosen to leave it. She was aiming at a button of the game.
- Seen: the tap presses **Same maze again**, which is now in that place, though it has hardly begun to fade in. She's at the gate at 0:00 in a new game, and the replay is gone for good. Taps at 0.3 and 0.5 seconds do the same. So does a late tap on **Mirror**, and one on **Post scarecrow** presses **New maze**, which loses the maze as well.
- All three taps also lose the replay at 430 by 932 and 820 by 1180. At 932 by 430, Turn around and Post scarecrow do. At 390 by 844, none does.

**2. On the smallest upright phone, the replay's Sound button is off the screen.**

- Input: on a touch screen of 320 by 568, enter any maze, pause and give up.
- Right: the replay's controls fit the window, as they do with a mouse. README.md says that every screen has a Sound button that shows whether it's on, and 320 by 568 is a size that the owner asks for.
- Seen: Sound and 8× run from x = 305 to 349, outside their panel. Only a blank sliver of Sound shows, and the slider's right end is cut off too. She has to scroll the page sideways to reach them. At 344 wide they're 5 pixels over, and at 360 they're on the screen.

### For the owner to decide

- **Should Q, T, F and M work in a layout that has no Latin letters?** With the key events of a Russian layout, W walks and Space posts, but those four keys do nothing. The buttons still show them.
- **May a refusal replace the caption of a waking?** In the game above, press F as "A Husk wakes in the northeast…" appears. "There’s no scarecrow within reach." replaces it at once. README.md says that the game's other remarks wait until there's been time to read of a waking.
- **Should a caption wait out a pause?** Pause for seven seconds as that caption appears. It's hidden during the pause, and gone afterward, though no game time has passed.

### Tried, and found sound

- The proved rules, against a ray caster written for this review: 150 games in all sizes, with uneven frames and random use of the scarecrows and the mirror. They had 7,091 changes of the corn, 2,750 steps of a Husk and 77 catches. This ran as a test, and not on the built page.
- A haunted and a plain game side by side, pixel by pixel, for 4,260 frames before the first lantern, 870 of them with the mirror up. No Husk showed unless one was in her sight. In real time, over 40 raisings, the mirror was never a frame behind.
- The mirror and the two longest captions in 6,766 sizes of window, with a mouse and by touch. Nothing overlapped or was cut off.
- Half an hour of game time in the Farm, with random keys and with painting stubbed out. It didn't slow down or panic, and its replay opened.
- Wins in two tabs, storage that's corrupt, full or denied, odd and huge numbers after `?maze=`, and stepping both ways through a replay.
- Caps Lock, repeated Escape, M while a switch or the slider has the focus, and a drag that ends over a button.

Not tried: listening to the sound, a real phone, other browsers and other fonts.

## 2027-01-08, a second review, at ac56bcf

This one looked where the first didn't: at zoom, fonts and the browser's other settings, at its history, and at the corn's rules on the built page. It used headless Chromium, with a mouse and with emulated touch. There are two more bugs, both in how the page fits the screen. The code hasn't changed, so the two above are still open.

### Bugs

**3. If she zooms in on the replay, the next game stays zoomed, and pinching the picture won't undo it.**

- Input: on a touch screen of 390 by 844, enter any maze, pause and give up. Spread two fingers on the replay's maze, to about twice its size. Scroll down and tap **Same maze again**. Then pinch the picture, to zoom back out.
- Right: she gets the whole game back, at once or by that pinch. A phone has no Esc, so she needs the Pause button, and the clock is running.
- Seen: the game runs in the bottom left quarter of its picture, which is mostly ground. Pause, Sound, the map, and the lanterns and clock are all off the screen. Pinching, dragging and double-tapping the picture leave the zoom as it is. There were two ways out, and nothing hints at either: pinching along the row of buttons, or making the window lose the focus, and then pinching the pause dialog.
- A zoom to 1.5 times on the title or in the pause dialog also stays, and hides Pause. On those screens a pinch does zoom back out.

**4. With larger text or a wider font, the captions and the mirror cover buttons.**

- Input: set the browser's font size to 20, in place of 16. In a window of 568 by 320, open `/?maze=21`, choose Patch and Haunted, and find a lantern. Wait for "A Husk wakes in the northeast…", and raise the mirror.
- Right: README.md says that a caption shows whole and covers no button, nor the lanterns and clock, in any window of that size or more. It and TICKET.md say that the mirror overlaps none either. README.md admits that only the test's fonts were tried, but neither promise depends on the font.
- Seen: by touch, the caption covers the top 33 pixels of **Post scarecrow** and **Pick it up**, and hides their icons just as it tells her to post one. With a mouse it covers 24. At 844 by 390, the mirror overlaps Pause and Sound by 6 pixels.
- At a font size of 24, that caption runs off the screen at 568 by 320, and covers the end of "Find 2 lanterns" at 1024 by 768. At 844 by 390, the mirror overlaps Pause and Sound by 32 pixels.
- At the usual size of 16, with DejaVu as the browser's fonts, the mirror overlaps Pause and Sound by 9 pixels at 667 by 375 and 844 by 390, and by 3 at 568 by 320.

### For the owner to decide

- **Should the game suit a light high-contrast theme?** With forced colors, the map is drawn in pale lines on white, and is hard to read. The four lines in the replay's legend all turn black, while the maze keeps its colors. The game's last picture also shows behind the replay.
- **Should Space, T and Q work while Shift is down?** They do nothing then. A player who holds Shift to run, as in other games, can't post, turn around or raise the mirror.
- **Should a caption be selectable?** After a double click on the picture and two drags, the next caption came up highlighted in orange, as selected text. Steering still worked.

### Tried, and found sound

- The corn's three rules, on the built page: 16 games in all sizes, with 633 moves. Each move was read from the replay's drawing, and checked by a new ray caster and a search. The mirror was up for 133 of them, and a scarecrow was posted for 485. At each, the replay had her where the game had shown her.
- 60 haunted games, played to a win or a catch by following the small map. Each catch came after at least 0.7 seconds of heartbeat. So did 54 more, in which she stood still after her first lantern.
- 18,000 frames of random play with real painting, in windows from 60 by 60 to 1200 by 200 and 200 by 900, at four pixel ratios, and with frames of 4 to 400 milliseconds. Nothing panicked.
- Leaving the page and coming back, with and without the browser's page cache. A game that's kept comes back paused, with its sound running, and the Haunted switch agrees with the title's words.
- Short and long taps on Pause in 8 sizes of screen, and a double click or tap in the middle of Give up in 16. None resumed the game or left the replay.
- Bursts of captions, the order of Tab, reduced motion and a light color scheme.

Not tried: listening to the sound, a real phone, a screen reader and other browsers.
