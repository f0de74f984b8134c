# Reviews

## 2027-01-09, at 774dc84

I found two small bugs. Both need a second tab, and I found none in one tab.

### What I tried

I played the built page in Chromium, with a mouse, touch and keys.

- 900 random moves, over 874 days. After each I checked whether "Take back the cut" should show. Cuts, swaps and taking back never lost or copied a leaf, or changed the day, the album or the orders.
- Taking back after a rest on the shelf, after the cutting had saved sugar or was given away, after another tab's moves, and with the storage full.
- Double clicks, double taps and a held Enter on the buttons and the questions, and keys behind a question. At 15 window sizes, a double click that closed the help or sent a plant never reached the Cut button beneath.
- A full shelf of 8-leaf plants on day 12,345, with long names. It opened in under a second. At 1366 by 800 and 390 by 750, the button was in view and didn't move Grow or Cut.
- Two tabs growing together, leaving the page and coming back, a save that was cut short, and storage that was cleared during play.

I didn't try another browser, or a crash.

### Bugs

**1. A tab that missed a starting over offers its old cut in the new garden, and can undo another tab's cut.** It happened each time, and takes no edited save.

1. In tab A, on a first visit, press "Cut above bud 3". Go to another address in that tab.
2. In tab B, start over, and press "Cut above bud 3". That's the bud that every new garden starts with chosen.
3. In tab A, press the browser's Back, and then "Take back the cut".

- Right: there's no button, or a press changes nothing and says why. README.md says that starting over forgets the cut, and that only the tab that made a cut offers it back. The ticket's case 7 says that a press leaves the garden as the other tab left it.
- Seen: the button shows, and the press takes back B's cut. In both tabs, Pip is gone from the shelf and Alba has four leaves again.
- If B grows one leaf before it cuts above bud 3, A's button shows too. The press is refused with "Pip has grown a leaf of its own", though Pip was cut a moment ago and has never grown.

**2. A move in one window is sometimes lost while another window is growing a leaf.** It's rare: 4 times in 240 tries, each made within a second of the growing's start.

1. Open the page in two windows, A and B. Alba has two half-moon leaves and no sugar.
2. In A, press G. About half a second later, press "Get a nursery plant" in B.

- Right: Luna is on the bench in both windows and A stops growing, as in the other 236 tries.
- Seen: B says "Luna has arrived from the nursery.", and then "Your plants were tended in another tab." Luna is in neither window, nor in the save, and A grows its leaf. Nothing says that a move was lost.

### For the owner to decide

README.md names each of these, and I tried them.

- **A damaged save can't be brought back from the page.** With its last 9 characters cut off, the whole garden gave way to a new one. The page said so and kept the text, but only the browser's developer tools can reach it.
- **The button stays when it can only refuse.** Cut, and give the cutting away: it still shows, and a press says why it can't. The question about giving the cutting away doesn't say that this ends the chance to take the cut back.
- **A sliver of the bench counts as being on the screen.** At 390 by 750, with 3 pixels of it showing and the top bud chosen, C pinched a plant that couldn't be seen. That pinch lost no color, so it didn't ask, and it can't be taken back.

## 2027-01-09, a second review, at 3043679

I found two more bugs, and each needs only one tab. The code is as it was for the review above, whose two bugs I didn't try again.

### What I tried

I played the built page in Chromium, and looked where that review didn't.

- Two games of about 580 moves and 1,440 days each, which filled 91 orders and bought 24 prize plants. After each move, a separate model checked the shelf's labels, the plants that suit each order, the rosettes, the forecast, the cutting's preview and the album's total. It also checked the cells of each new node and woken bud. They always agreed.
- Saves made by three older builds, two of them from before orders. Each kept its plants, album and day. An old build that was still open in another tab didn't overwrite the newer save.
- Storage that the browser blocks, a save that was damaged twice, a killed browser, and a reset of the browser's graphics.
- 26 window sizes from 280 to 3,840 pixels wide, with a mouse and with touch. Every button could be reached. Also dark mode and forced colors.
- Ctrl+C and Caps Lock, a drag that ends off the plant or under a question, two fingers, and the Album link followed by Back.
- Taking a photo, giving away, starting over and cutting while a leaf was on its way.

I didn't try another browser, a real phone or a screen reader.

### Bugs

**1. A press on "Cut above bud 2" makes a final pinch above bud 5, if a leaf opens during the click.** It happened in all 17 clicks that spanned the leaf's opening. They lasted 0.1 to 0.2 seconds.

1. On a first visit, choose bud 2, and press G.
2. About 0.7 seconds later, press the mouse on "Cut above bud 2", and let go just after the leaf opens.

- Right: the cut that the button named when it was pressed, with Pip on the shelf and "Take back the cut" showing. Making no cut would do too. The page lets a player cut while a leaf is on its way, and the ticket is about not being stuck with a cut at the wrong bud.
- Seen: "The old tip is pinched out, and bud 5 wakes in its place." There's no question, no cutting and no button to take it back, so the old tip is gone for good. A click that starts just after the leaf opens does the same, before anyone could have read the button's new words.

**2. After the browser resets its graphics, the pictures go blank, and the plant comes back with no leaves.** A browser does that when its graphics process or driver restarts, and the page stays open. It happened both times that I tried.

1. Start Chromium with its canvases on the GPU. Without one, use `--use-gl=angle --use-angle=swiftshader --enable-unsafe-swiftshader --ignore-gpu-blocklist --enable-gpu-rasterization`.
2. On a first visit, press C, and let the plant come to rest.
3. Send the DevTools command `Browser.crashGpuProcess`. The browser gives the canvases back by itself.
4. Turn the plant, and grow a leaf.

- Right: the same pictures as before. SPEC.md says that existing leaves keep their patterns.
- Seen: ten seconds later, the stage, both lenses, the bud's leaf and Pip's picture on the shelf are still blank. Turning brings Alba back as a stem with three bare stalks. The new leaf is painted, but the three old ones stay missing. The page says nothing. The save is unharmed, and a reload mends it, though a reload also forgets the last cut.

### For the owner to decide

- **A crash loses the latest moves without a word,** as README.md warns. I killed the browser about a second after a leaf opened on day 8, and the garden came back on day 5 without that leaf. When I waited 65 seconds before the kill, nothing was lost.
- **On a phone that's held sideways, the plant and its buttons don't fit together.** At 844 by 390, Grow and Cut start below the screen, and scrolling down to the foot of the bench hides the plant's tip.
