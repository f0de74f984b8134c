# Reviews

## 2027-01-09, at 774dc84

I found two small bugs. Both need a second tab, and I found none in one tab.

### What I tried

I played the built page in Chromium, with a mouse, touch and keys.

- 900 random moves, over 874 days. After each I checked whether "Take back the cut" should show. Cuts, swaps and taking back never lost or copied a leaf, or changed the day, the album or the orders.
- Taking back after a rest on the shelf, after the cutting had saved sugar or was given away, after another tab's moves, and with the storage full.
- Double clicks, double taps and a held Enter on the buttons and the questions, and keys behind a question. At 15 window sizes, a double click that closed the help or sent a plant never reached the Cut button beneath.
- A full shelf of 8-leaf plants on day 12,345, with long names. It opened in under a second. At 1366 by 800 and 390 by 750, the button was in view and didn't move Grow or Cut.
- Two tabs growing together, leaving the page and coming back, a save that was cut short, and storage that was cleared during play.

I didn't try another browser, or a crash.

### Bugs

**1. A tab that missed a starting over offers its old cut in the new garden, and can undo another tab's cut.** It happened each time, and takes no edited save.

1. In tab A, on a first visit, press "Cut above bud 3". Go to another address in that tab.
2. In tab B, start over, and press "Cut above bud 3". That's the bud that every new garden starts with chosen.
3. In tab A, press the browser's Back, and then "Take back the cut".

- Right: there's no button, or a press changes nothing and says why. README.md says that starting over forgets the cut, and that only the tab that made a cut offers it back. The ticket's case 7 says that a press leaves the garden as the other tab left it.
- Seen: the button shows, and the press takes back B's cut. In both tabs, Pip is gone from the shelf and Alba has four leaves again.
- If B grows one leaf before it cuts above bud 3, A's button shows too. The press is refused with "Pip has grown a leaf of its own", though Pip was cut a moment ago and has never grown.

**2. A move in one window is sometimes lost while another window is growing a leaf.** It's rare: 4 times in 240 tries, each made within a second of the growing's start.

1. Open the page in two windows, A and B. Alba has two half-moon leaves and no sugar.
2. In A, press G. About half a second later, press "Get a nursery plant" in B.

- Right: Luna is on the bench in both windows and A stops growing, as in the other 236 tries.
- Seen: B says "Luna has arrived from the nursery.", and then "Your plants were tended in another tab." Luna is in neither window, nor in the save, and A grows its leaf. Nothing says that a move was lost.

### For the owner to decide

README.md names each of these, and I tried them.

- **A damaged save can't be brought back from the page.** With its last 9 characters cut off, the whole garden gave way to a new one. The page said so and kept the text, but only the browser's developer tools can reach it.
- **The button stays when it can only refuse.** Cut, and give the cutting away: it still shows, and a press says why it can't. The question about giving the cutting away doesn't say that this ends the chance to take the cut back.
- **A sliver of the bench counts as being on the screen.** At 390 by 750, with 3 pixels of it showing and the top bud chosen, C pinched a plant that couldn't be seen. That pinch lost no color, so it didn't ask, and it can't be taken back.
