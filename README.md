# Keeping the White Streak

A small game about a variegated houseplant. Green and white cells share its stem and compete for its growing tip. White is prized but makes no food, and green tends to take over.

- **Grow a leaf.** Days pass until the plant has saved enough sugar, and a leaf unfolds from the cells that founded it.
- **Drag the plant** to turn it and read its stripes. Tap a bud or a leaf to see it under a lens.
- **Cut above a bud** that straddles both colors. It becomes the new tip, and the top goes on your shelf. Tap a cutting there to grow it on. If it was the wrong bud, take back the cut.
- **Fill collectors' orders** with rooted cuttings, and spend their rosettes on prize plants.
- Keep up a streak of two-colored leaves, and fill the album with all seven patterns, including the half-moon.

The arrow keys turn the plant and choose a bud, G grows and C cuts. A key cuts only while the whole Cut button, or at least half of the height of the plant's picture, is on the screen. Otherwise it scrolls the bench into view. That goes for Enter and the space bar on the button too. The garden is saved in the browser, though one that crashes can lose the last minute of play. If the browser resets its graphics, the pictures come back by themselves once it can draw again. The camera button downloads a picture of the plant. In a window under 1280 pixels wide, the orders are below the bench, and its Orders button scrolls to them. Under 800, the bench also shows the tip's cells.

It's written in Stet, whose pages are experimental, and it has been tried only in Chromium. Running it needs Node 22.15 or later, and the page tests need Chromium.

    stet run --watch    # serves the page
    stet test           # checks the code and runs its tests
    stet test --scripts # also resets a real browser's graphics
    stet prove          # proves the claims
    stet release        # writes the site to site/dist

## The rules that must always hold

The first four are the brief's, from SPEC.md.

1. A bud starts with exactly the cells at its place on the stem.
2. A wholly green tip stays green, and a wholly white one stays white.
3. A leaf opens only when the plant's green tissue has paid for it.
4. Existing leaves keep their patterns.
5. A press cuts only the plant that the page showed, above the bud that the button named when the press began.
6. Days pass only while the plant that the page shows is growing.
7. A cut that's taken back at once leaves the plants exactly as they were before it.
8. No cut is taken back in any garden but the one that it was made in, however alike they are.
9. Only a day's growth changes the day, and only a new leaf changes the album or the streaks. So taking back, sending, buying and lapsing never do.
10. Each filled order took exactly one plant, which suited it, and which the player agreed to send for it.
11. The rosettes are exactly what filled orders paid, less five for each prize plant, and never below zero.
12. Sending, buying and lapsing change no other plant.

## The other rules

The tip is a ring of 32 cells. Before each leaf, every cell is challenged by a neighbor up to two places away. A green challenger takes the place 52 times in 100, and a white one 28. The ring then becomes a node of the stem, where 16 cells found the leaf and the middle 8 of those hold the bud. Each leaf is 135 degrees further round than the last.

The brief left these open, so they were decided here.

- Only leaves count toward sugar. Each day a green cell makes 4, and every cell eats 1. A leaf costs 300 and uses up all that was saved. A plant that's at most a quarter green stops growing, but nothing dies.
- A bud wakes only once, unless its cut is taken back, and each of its cells divides into four to fill the new tip. A cut above the top bud only pinches out the tip, and gives no cutting.
- A pinch asks first exactly when the tip has a color that the bud lacks. Asking stops any growing, and the plant keeps its sugar. A yes pinches only if the plant is still on the bench just as the player saw it, and otherwise the page says why. Every other cut takes one press.
- When a leaf's opening changes the Cut button's words, a press of it or of C that began earlier, or begins in the next half second, cuts nothing and asks nothing. The page says "A leaf has just opened, so nothing was cut." That goes for a leaf that opens in another tab too. Choosing a bud ends the half second.
- A press also cuts nothing if anything else has changed the button's words, or put another plant on the bench, by the time that it's let go. The page says so.
- Cutting, and each day of a growing, change nothing if the plant on the bench isn't just as this tab shows it, down to its sugar. That happens in a tab that has missed another's move. It then shows the present garden, and says why nothing happened.
- A plant has at most 8 leaves, and the shelf holds 16 plants. When it's full, a cut that would give a cutting is refused until a plant is given away.
- A stalk has a stripe for each half of its leaf, on the side of that half and in its main color. A tie goes to green.
- Only the plant on the bench grows. A cutting starts with no sugar, and is potted when it opens a leaf. Its roots grow in four weekly steps.
- The nursery has another plant whenever the shelf has room, so the game can't be lost.

### Taking back a cut

- "Take back the cut" is for the last cut, if that gave a cutting. It shows whenever the plant that was cut is on the bench and hasn't opened a leaf since, even after a rest on the shelf.
- A pinch is final. A later cut or pinch, on any plant and in any tab, makes the cut before it final too, but one that's refused or canceled doesn't. Reloading or starting over forgets the cut, and only the tab that made a cut offers it back.
- It takes one press, and stops any growing. The plant gets back the stem, leaves, buds and tip that it had just before the cut, and the bud that woke is asleep again and chosen. The cutting leaves the shelf, and its name isn't used again.
- The plant keeps the sugar that it has now, and the orders keep their days. Any sugar that the cutting had saved is lost.
- The cutting has to be on the shelf with no new leaf. One that was sent or given away is gone for good, and one that has opened a leaf keeps it. The button still shows then, and a press is refused.
- A press that's refused changes nothing, and doesn't stop the growing. The page says why.

### Orders

Three orders are always open. They're numbered from 1, and take these wishes in turn, round and round.

| Order | Wish | Rosettes |
|-|-|-|
| 1 | Any cutting | 1 |
| 2 | A marbled leaf | 1 |
| 3 | At least three two-colored leaves | 2 |
| 4 | A splash leaf | 1 |
| 5 | A tip that's at least half white | 2 |
| 6 | A half-moon leaf | 3 |
| 7 | A snowdrift leaf | 2 |
| 8 | A ghost leaf | 3 |

- An order lapses 90 days after it's posted, at no cost, and the page says so. When one is filled or lapses, the next is posted that same day.
- A plant on the shelf shows the first of these labels that fits: "Not a cutting" if it came from the nursery or was bought, "Starving" if its leaves are at most a quarter green, "One-color tip", "One leaf", "Rooted in 12 days" if it's in a jar and was cut fewer than 28 days ago, and else "Ready". It suits an order if it's on the shelf, is ready, and meets the wish.
- Before a cut that would give a cutting, the page shows the label that the cutting would get, even while the shelf is full. If it would lack only roots, the page also names the open orders whose wishes it meets, even one that will lapse before it has rooted.
- Sending asks first, and asking stops any growing. A yes takes the plant for good, fills that one order and pays its rosettes, but only if the plant is just as the player saw it, and the order is still open and suited. Otherwise the page says why. Giving away pays nothing.
- Five rosettes buy a prize plant, which has a half-moon and a splash, and arrives as a nursery plant does. With too few rosettes or a full shelf, the page says why, and nothing is spent. If both are so, it speaks of the rosettes.
- Orders and rosettes are saved with the garden, and starting over resets them. A garden that was saved before there were orders gets orders 1 to 3 on its own day.

## What's proved

These hold for every garden and all luck. A *move* is one change to the garden, such as a day's growth, a cut or a sending. Starting over isn't a move, and replaces the whole garden.

The proofs share three gaps.

- They cover what a move does to the garden. Saving the result, and keeping tabs in step, are only tested. If two tabs save at almost the same moment, one tab's move can be lost.
- That each button makes the right move, and that the page shows the result, are only tested, apart from what's under "The page" below.
- They say nothing of a move that stops with an error, as one would if a saved day or count were edited to be near the largest number.

**The brief's rules** are proved of growing, cutting and pinching. The only other move that can change a plant is taking back a cut, which restores what the cut took off, even a white tip.

- **A bud starts with exactly the cells at its place on the stem,** four of each and in the same order.
- **A wholly green tip stays green,** and its leaves are green. Likewise for white: a color that the tip has lost never comes back by growing.
- **A leaf opens only when green tissue has paid for it,** at the rates above, and opens on that very day if the plant has room. A plant with no green in its leaves never opens one. The forecast is the first day on which the savings reach the cost.
- **Existing leaves keep their patterns.** Growing and cutting change no leaf's founding cells or seed, and after a cut each leaf is on the plant or its cutting.

**The rest of the game** (cells, leaf, plant, garden, album, nursery and advice)

- A challenger is one or two places away. Of the 100 numbers that can be drawn for a challenge, a green one wins with 52 and a white one with 28. The new node has the tip's cells after those challenges, and the next leaf is 135 degrees further round.
- A cut is refused only if there's no sleeping bud there, if there's no room for the cutting, or if it's a pinch that has to be asked about, and a refused cut changes nothing. A cut wakes only its own bud. A cutting has the old tip and no sugar, and is potted when it opens a leaf.
- **Only a pinch that has to be asked about can cost a tip a color with no new leaf or cutting to show for it,** apart from taking back a cut, which brings back the old tip whatever its colors. After a yes, that pinch is made exactly when the plant that the player saw is on the bench, unchanged, with its top bud asleep.
- Only the plant on the bench grows. A plant leaves the garden only by being sent, given away, or put back on the plant that it was cut from. Sending or giving away removes just that plant, and only if it's still as the player saw it.
- Each plant has a number that's never used again in that garden. That each number has its own name isn't proved.
- A cutting in a jar has no roots for its first week, and a quarter more after each of four weeks. Painting them is only tested.
- **The album and the streaks change only when a leaf opens.** It's counted once, under its own pattern, and kept if it's the first. The streak goes up by one if it has both colors, and else back to 0. No move lowers the best streak or takes anything from the album.
- A leaf is called a half-moon exactly when one side is all white and the other all green, and all green or a ghost exactly when it has one color. It's marbled if its color changes four times or more. Any other is a splash with up to 4 white cells, a snowdrift with up to 4 green ones, and else sectoral.
- **The game can't be lost.** Every plant that the nursery sends can grow, and has a sleeping bud of both colors. From any garden, a player who gives away at most two plants can get one and cut above that bud, which leaves a growing tip of both colors. What it grows then is up to luck.
- The advice counts a bud as worth cutting back to exactly when a cut there would leave a growing plant with both colors in its tip. Finding such a bud, and the advice's words, are only tested.

**Taking back a cut** (garden)

- **A cut that's taken back at once leaves the plants exactly as they were,** and that's never refused.
- **Taking back never changes the day, the album or the streaks,** nor the orders or the rosettes.
- Whenever a cut is taken back, the plant gets the stem, leaves, buds and tip that it had just before the cut, and keeps its present sugar, label and pot. Only the cutting leaves the shelf, and the plant gains just that cutting's leaves, so no leaf is lost or copied.
- **A cut is taken back only in a garden with the id of the one that it was made in.** No move changes the id, and the garden that starting over makes has a higher one. It's only tested that the page saves that garden, and that one which begins with nothing saved draws its id by lot, from four billion. A tab that's still running a build from before there were ids drops the id when it saves.
- In its own garden, a cut is offered back exactly when there has been no cut or pinch since, and the plant is on the bench with the stem, buds and tip that the cut left. A pinch gives nothing to take back.
- Taking back succeeds exactly when the cut is offered and its cutting is on the shelf with the stem, buds and tip that it was cut with. A refusal changes nothing.
- It's only tested that the page remembers the last cut, forgets it on reloading, shows the button, stops the growing, chooses the bud and gives the right reason for a refusal.

**Orders** (readiness, orders and garden)

- A plant gets the first label that fits, with the right count of days, and the plants that suit an order are exactly those on the shelf that are ready and meet its wish. Each order's wish and reward are those of the table. The words for labels and wishes are only tested.
- Three orders are always open. Each leaves only by being filled, or by lapsing exactly 90 days after it was posted, and never comes back. The next numbers are posted that same day.
- **Each filled order took exactly one plant, which suited it.** Sending succeeds exactly when that very plant is on the shelf and suits that very order, which is open. A refusal changes nothing.
- **The rosettes are what filled orders paid, less five for each prize plant, and never below zero.** They start at none, sending adds the order's reward, buying takes five, and no other move changes them. Buying succeeds exactly when there are five and the shelf has room, and a refusal changes nothing. The prize plant's stripes are only tested.
- **Sending, buying and lapsing change no other plant, nor the album or streaks.**
- A cut gives the very cutting that the page judged beforehand. Showing its label and naming its orders are only tested.
- Once a garden from before orders has been read, it keeps its plants, album, streaks and day, and gets orders 1 to 3 and no rosettes. Reading it is only tested.

**The page** (blade, pose and app)

- The cells that founded each side of a leaf have equal shares of its flecks, each in its own color. Where the flecks fall is only tested.
- The plan for a plant's picture has each of its leaves once, and the right stripes for its nodes, shoots and tip. Placing and painting them is only tested.
- No button or key gives a plant away or starts over unless a question was answered with a yes. That it's the right question about the right plant is only tested.
- **No pinch costs the tip a color without a yes** to "Pinch out Alba's tip?", asked of that very plant and by its own name. A no saves nothing, and a yes saves only that pinch. It's only tested that the question appears, that it names the right color, and that it stops the growing.
- **No plant is sent without a yes** to "Send Pip for order 2?", asked of that very plant and order. A no saves nothing, and a yes saves only that sending. It's only tested that the question appears, and that it stops the growing.
- **The page's cut does only what these rules say of a cut.** If the plant on the bench is as the page saw it, the whole garden is left just as that one move leaves it, with the same refusals. Otherwise nothing changes. Neither it nor the pinch that it asks about swaps, gives away, sends, adopts, buys, takes back or starts over. That a press makes it just once, and starts no growing, is only tested.
- **No day passes unless the plant on the bench is growing, and is as the page saw it.** For days and cuts alike, it's only tested that what the page saw is what it was showing, and that it explains a refusal.
- No one-press cut is made unless the page has found that it's a click or a tap, or that the Cut button or enough of the plant is in sight. Finding those is only tested.

The proofs about buttons, keys and questions rest on Stet's experimental model of a page.

## What's only tested

- That the draw is fair, so that 52 numbers in 100 mean 52 times in 100, and that each leaf and nursery plant gets fresh luck.
- That green takes over most tips in the long run, and that the first plant can grow and has both colors.
- All that's painted. Page tests read a stem, a bud, a leaf and the slices back from their pixels, cell by cell, and sample the cut face, the stage's leaves, the stalks, the roots and the shelf. One checks that a leaf is painted the same after it has been cut off, grown on and reloaded. The downloaded photo is decoded, and each half of each leaf is read from it.
- That every picture comes back after a graphics reset. test/graphics_reset.mjs crashes Chromium's graphics process, and compares each canvas and the photo with what they were. slow/more_resets.mjs, which is run by hand, adds the album's leaves, a phone, a second reset and a move during one.
- The advice, and the figures on the cards. The advice gives up on a plant exactly when no run of cuts would leave a piece that grows in both colors.
- What the board and the shelf's labels show, that the page tells of each lapse and refusal, and that the orders and the tip can be seen on a laptop and a phone.
- That the button that takes back a cut can be seen with Grow and Cut on a laptop and a phone, and doesn't move them.
- That a press keeps to the plant and the bud that it began with, by mouse, finger or key, and the half second after a leaf opens.
- That each button saves its own move and nothing else, and that the keys and the pointer ask for the right things, such as the leaf that's painted under a tap. That includes double clicks, interrupted gestures, a second tab, full storage and small screens.

The animations and the photo's caption have no tests of how they look.

## What's checked as it runs

A saved garden is checked as it's read: each plant has 1 to 8 nodes, rings of 32 cells and less than a leaf's worth of sugar, the shelf has at most 16 plants, no two plants share an id, the streak is from 0 to the best, three different orders are open and within their 90 days, and neither the rosettes nor the count of filled orders is below zero. The moves are proved to keep all of that true. A save that fails the check gives way to a new garden, and the page says so. Its text is kept in the browser under "garden.unread", though the page has no way to bring it back.

## The code

It's all in site/src, apart from the scripts in test/ and slow/.

| Part | Files |
|-|-|
| The rules, with no vars or views | cells, leaf, plant, garden, album, nursery, advice, readiness, orders, press |
| Shapes and motion, likewise | geometry, blade, pose, camera, turntable, scene |
| Painting | pen, and the files that start with paint_ |
| State | game, commands, graphics, photo |
| Views | app, bench, stage, shelf, board, help, album_page, the three cards, portrait, slice, thumbnail |

The page uses Stet's look, icons, dialogs, toasts, tooltips, shortcuts and gestures. It leaves out extra/sortable, since the shelf isn't put in order by hand, and extra/zoomable, since a drag turns the plant and the picture fits itself. It leaves out extra/undo, which brings back a whole earlier value, because taking back a cut has to keep the days, the sugar and the other plants as they now are. On a phone the orders follow the bench, and aren't in tabs or a dialog's sheet, which would hide the bench's news of what was sent or bought.
