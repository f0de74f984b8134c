# Keeping the White Streak

This is a small browser game about a variegated houseplant. Green and white cells share its stem and compete for its growing tip. White is prized but makes no food, and green tends to take over.

You grow the plant a leaf at a time, and turn it to read its stripes. When the white fades, you cut above a bud that straddles both colors. That bud becomes the new tip, and the top goes on your shelf as a cutting. You can fill collectors' orders with cuttings, keep up a streak of two-colored leaves, and collect all seven patterns in the album.

## Starting it

The game is written in Stet. Running it needs Node 22.15 or later, and the page tests need Chromium.

    stet run --watch    # serves the game at http://127.0.0.1:8080
    stet test           # checks the code and runs its tests
    stet test --scripts # also resets a real browser's graphics
    stet prove          # proves the claims
    stet release        # writes the site to site/dist

## A first game

On a first visit, a plant called Alba is on the bench with four leaves. If you've played before, press "How to play", "Start over" and "Erase everything" to get her back.

| Press | The page then says |
|-|-|
| "Cut above bud 3" | Bud 3 wakes as the new tip. The cutting, Pip, is on your shelf. |
| "Take back the cut" | The cut is taken back, and Alba is whole again. |
| "1", on the bud's card | This cutting: Rooted in 28 days · fits orders 1, 2 and 3 |
| "Cut above bud 1" | Bud 1 wakes as the new tip. The cutting, Luna, is on your shelf. |
| Luna, on the shelf | Luna is on the bench, and Alba rests on the shelf. |
| "Grow a leaf" | Luna is saving up for a leaf… |
| Nothing, for a second or two | A new leaf: … (Its pattern is up to luck.) |
| Alba, on the shelf | Alba is on the bench, and Luna rests on the shelf. |
| "Luna", on order 3 | Send Luna for order 3? |
| "Send" | Luna has filled order 3, and earned you 2 rosettes. |

Luna didn't have to wait 28 days, because a cutting that opens a leaf has its roots.

Drag the plant to turn it, and tap a bud or a leaf to see it under a lens. Tap a plant on the shelf to swap it with the one on the bench. The arrow keys also turn the plant and choose a bud, G grows, and C cuts. The camera button downloads a picture of the plant.

## The rules that must always hold

The first four are the brief's, from SPEC.md.

1. A bud starts with exactly the cells at its place on the stem.
2. A wholly green tip stays green.
3. A leaf opens only when the plant's green tissue can pay for it.
4. Existing leaves keep their patterns.
5. A press cuts only the plant that the page showed, above the bud that the button named when the press began.
6. Days pass only while the plant that the page shows is growing.
7. A cut that's taken back at once leaves the plants exactly as they were before it.
8. No cut is taken back in any garden but the one that it was made in, however alike they are.
9. Each filled order took exactly one plant, which suited it, and which the player agreed to send for it.
10. The rosettes are exactly what filled orders paid, less five for each prize plant, and never below zero.
11. Taking back, sending, buying and lapsing never change the album or the streaks. Taking back never changes the day, and the other three change no other plant.

## The other rules

The brief left these open, so they were decided here. A *move* is one change to the garden, such as a day's growth, a cut or a sending. A move that's refused changes nothing. The page says why, unless the Cut button already shows that its bud has woken.

### Growing

- The tip is a ring of 32 cells. Before each leaf, every cell is challenged by a neighbor up to two places away. A green challenger takes the place 52 times in 100, and a white one 28. So a color that the tip has lost never comes back by growing.
- The ring then becomes a node of the stem, where 16 cells found the leaf and the middle 8 of those hold the bud. Each leaf is 135 degrees further round than the last.
- Only the plant on the bench grows, and only its leaves count toward sugar. Each day a green cell makes 4, and every cell eats 1. A leaf opens on the day that 300 has been saved, and uses it all up. A plant stops growing at 8 leaves, or if it's at most a quarter green, but nothing dies.
- A leaf of one color is all green or a ghost, and one with a white side and a green side is a half-moon. It's marbled if its color changes four times or more. Any other is a splash with up to 4 white cells, a snowdrift with up to 4 green ones, and else sectoral.
- The album counts each leaf that opens, and keeps the first of each pattern. A leaf with both colors adds one to the streak, and any other sets it to 0.
- A stalk has a stripe for each half of its leaf, on that side and in that half's main color. A tie goes to green.

### Cutting

- A cut wakes its bud, and each of the bud's cells divides into four, in order, to fill the new tip. A bud wakes only once, unless its cut is taken back.
- The cutting has the old tip and no sugar. It stands in a jar, where its roots grow in four weekly steps, and is potted when it opens a leaf.
- A cut above the top bud only pinches out the tip, and gives no cutting. It asks first exactly when the tip has a color that the bud lacks. Every other cut takes one press.
- The shelf holds 16 plants. When it's full, a cut that would give a cutting is refused. The nursery has another plant whenever there's room, so the game can't be lost.
- A key cuts only while the whole Cut button, or at least half of the height of the plant's picture, is on the screen. Otherwise it scrolls the bench into view. That goes for Enter and the space bar on the button too.
- When a leaf's opening changes the button's words, in this tab or another, a press that began earlier, or begins in the next half second, cuts nothing and asks nothing. The page says "A leaf has just opened, so nothing was cut." Choosing a bud ends the half second.
- A press also cuts nothing if anything else has changed the button's words, or put another plant on the bench, before it's let go. The page says so.

### Taking back a cut

- "Take back the cut" is for the last cut, if that gave a cutting. It shows whenever the plant that was cut is on the bench and hasn't opened a leaf since, even after a rest on the shelf.
- A pinch is final. A later cut or pinch, on any plant and in any tab, makes the cut before it final too, unless it's refused or canceled. Reloading or starting over forgets the cut, and only the tab that made it offers it back.
- It takes one press, and stops any growing. The plant gets back the stem, leaves, buds and tip that it had, even a white tip, and the bud that woke is asleep again and chosen. The plant keeps its present sugar, label and pot, and the orders keep their days.
- The cutting leaves the shelf. Its sugar is lost, and its name isn't used again.
- If the cutting was sent or given away, or has opened a leaf, the button still shows. A press is then refused, and doesn't stop the growing.

### Orders

Three orders are always open. They're numbered from 1, and take these wishes in turn, round and round.

| Order | Wish | Rosettes |
|-|-|-|
| 1 | Any cutting | 1 |
| 2 | A marbled leaf | 1 |
| 3 | At least three two-colored leaves | 2 |
| 4 | A splash leaf | 1 |
| 5 | A tip that's at least half white | 2 |
| 6 | A half-moon leaf | 3 |
| 7 | A snowdrift leaf | 2 |
| 8 | A ghost leaf | 3 |

- An order lapses 90 days after it's posted, at no cost, and the page says so. When one is filled or lapses, it never comes back, and the next is posted that same day.
- A plant on the shelf shows the first of these labels that fits: "Not a cutting" if it came from the nursery or was bought, "Starving" if its leaves are at most a quarter green, "One-color tip", "One leaf", "Rooted in 12 days" if it's in a jar and was cut fewer than 28 days ago, and else "Ready". It suits an order if it's on the shelf, is ready, and meets the wish.
- Before a cut, the page shows the label that the cutting would get, even while the shelf is full. If it would lack only roots, the page also names the open orders whose wishes it meets, even one that will lapse before it has rooted.
- Sending takes the plant for good, fills that one order and pays its rosettes, if the order is still open and suited. Giving a plant away pays nothing.
- Five rosettes buy a prize plant, which has a half-moon and a splash, and arrives as a nursery plant does. Buying is refused with too few rosettes or a full shelf. If both are so, the page speaks of the rosettes.

### Questions, saving and the screen

- The page asks before a pinch that loses a color, a sending, a gift and starting over. The first two questions stop any growing, and the plant keeps its sugar.
- A day, a cut, a pinch, a sending and a gift are each refused unless the plant is just as the player saw it, down to its sugar. A tab that has missed another's move then shows the present garden.
- The whole garden is saved in the browser, and starting over resets it, with its orders and rosettes. One that was saved before there were orders gets orders 1 to 3 on its own day, and no rosettes.
- A save that can't be read gives way to a new garden, and the page says so.
- If the browser resets its graphics, the pictures come back by themselves once it can draw again.
- In a window under 1280 pixels wide, the orders are below the bench, and its Orders button scrolls to them. Under 800, the bench also shows the tip's cells.

## What's proved

The proofs hold for every garden and all luck. They cover what a move does to the garden, and say nothing of one that stops with an error, as it would if a saved count were edited to be near the largest number. Starting over isn't a move, since it replaces the whole garden.

**Of the rules that must always hold**

- Rules 1 to 4 are proved of growing, cutting and pinching. The only other move that can change a plant is taking back, which restores what the cut took off. Rules 7, 10 and 11 are proved too.
- For rule 5, it's proved that the page's cut changes nothing unless the plant is as the page saw it, and then does just what one cut does. Neither it nor its pinch makes any other move. It's only tested that a press keeps to the bud that it began with, cuts just once and starts no growing.
- For rule 6, it's proved that no day passes unless the plant on the bench is growing, and is as the page saw it. For days and cuts alike, it's only tested that what the page saw is what it was showing.
- For rule 8, it's proved that a cut is taken back only in a garden with the same id, that no move changes the id, and that starting over makes a higher one. It's only tested that the page saves that garden, and that one which begins with nothing saved draws its id by lot, from four billion.
- Rule 9 is proved, including that the yes was to a question about that very plant and order.

**Of the other rules**

- Only the plant on the bench grows. Its challenges, its sugar, the forecast of its next leaf, the patterns' names, the album and the streaks follow the rules under "Growing". Nothing but a new leaf changes the album or the streaks, and no move lowers the best streak or takes anything from the album.
- A cut is refused only if there's no sleeping bud there, if there's no room, or if it's a pinch that has to be asked about. It wakes only its own bud, loses no leaf, and gives the very cutting that the page judged beforehand. Potting and the roots' four steps are as given.
- No pinch costs the tip a color without a yes about that very plant. Only such a pinch, or taking back, can cost it one with no new leaf or cutting to show for it.
- A no to a pinch or a sending saves nothing, and a yes saves only that move. Nothing is given away or started over without a yes, though it's only tested that the question was the right one.
- No one-press cut is made unless the page has found that it's a click or a tap, or that enough of the bench is in sight. Finding those is only tested.
- A cut is offered back, and taken back, exactly when the rules allow. The plant then gains just the cutting's leaves, so none is lost or copied, and the orders and rosettes don't change.
- Labels, wishes, rewards and lapses are as given. A pinch, a gift, a sending and a purchase each succeed exactly when the rules allow, and no refused move changes anything.
- A plant leaves the garden only by being sent, given away or put back on its parent, and each of those removes just that plant. Its number is never used again in that garden. That each number has its own name isn't proved.
- The game can't be lost. Every nursery plant can grow, and has a sleeping bud of both colors. From any garden, a player who gives away at most two plants can get one, and cut it back to a growing tip of both colors.
- The advice counts a bud as worth cutting back to exactly when that would leave a growing tip of both colors. Finding such a bud is only tested.
- Once a garden from before orders has been read, it keeps its plants, album, streaks and day.
- A leaf's founding cells have equal shares of the flecks on their side, each in its own color. The plan for a plant's picture has each leaf once, and the right stripes for its nodes, shoots and tip.

The proofs about buttons, keys and questions rest on Stet's experimental model of a page.

A save is checked each time that it's read. Each plant has to have 1 to 8 nodes, rings of 32 cells, less than a leaf's worth of sugar and an id of its own. The shelf has at most 16 plants, the streak is from 0 to the best, three different orders are open and within their 90 days, and neither the rosettes nor the count of filled orders is below zero. The moves are proved to keep all of that true.

## What's only tested

- Tests check that each button, key and tap makes its own move and no other, and that the page shows the result. They include double clicks, interrupted gestures and the half second after a leaf opens.
- They check saving, reading an old save, full storage and keeping two tabs in step. They also check that the page remembers its last cut and forgets it on reloading.
- They check the page's words and figures, such as the questions, the reasons for a refusal, the labels and the cards. The advice gives up on a plant exactly when no run of cuts would leave a piece that grows in both colors.
- They check that the draw is fair, that each leaf and nursery plant gets fresh luck, and that green takes over most tips in the long run. The first plant's and the prize plant's stripes are only tested too.
- They read what's painted back from its pixels, including the downloaded photo. One checks that a leaf is painted the same after it has been cut off, grown on and reloaded.
- They check that the orders, the tip and the buttons can be seen on a laptop and a phone, and that "Take back the cut" doesn't move Grow or Cut.
- test/graphics_reset.mjs crashes Chromium's graphics process, and compares each picture with what it was. slow/more_resets.mjs has harder cases, and is run by hand.

Nothing tests how the animations or the photo's caption look.

## Limits

- Stet's pages are experimental, and the game has been tried only in Chromium.
- A browser that crashes can lose the last minute of play.
- If two tabs save at almost the same moment, one tab's move can be lost.
- A tab that's still running a build from before gardens had ids drops the id when it saves. A newer tab can then wrongly say that the garden was started over, or miss that the old tab has started over.
- In a tab that missed a swap, a double click on Cut is two presses. The first shows the new plant, and the second cuts it.
- The text of a save that can't be read is kept in the browser under "garden.unread", but the page has no way to bring it back.
- On a phone that's held sideways, the plant and its buttons don't fit on the screen together.

## The code

It's all in site/src, apart from the scripts in test/ and slow/.

| Part | Files |
|-|-|
| The rules, with no vars or views | cells, leaf, plant, specimen, album, nursery, advice, readiness, orders |
| The garden and its moves, likewise | garden, with its parts garden_cuts, garden_saves and garden_proofs |
| Shapes and motion, likewise | geometry, blade, pose, camera, turntable, scene |
| Painting | pen, graphics, photo, and the files that start with paint_ |
| The save, the chosen bud and the latest news | game, choice, news |
| The page's moves, and what it says of them | growing, cutting, trading, questions |
| When a press cuts, and the keys | pressing, commands |
| Views | app, bench, stage, shelf, board, help, album_page, tip_card, sugar_card, bud_card |
| Still pictures | picture, and portrait, slice and thumbnail, which use it |
| Helpers for the tests | samples.tests for gardens, visits.tests for the page, meanwhile.tests for another tab's moves, png.tests for the photo |

The page uses Stet's look, icons, dialogs, toasts, tooltips, shortcuts and gestures. It leaves out extra/sortable, since the shelf isn't put in order by hand, and extra/zoomable, since a drag turns the plant and the picture fits itself. It leaves out extra/undo, which brings back a whole earlier value, because taking back a cut has to keep the days, the sugar and the other plants as they now are. On a phone the orders follow the bench, and aren't in tabs or a dialog's sheet, which would hide the bench's news of what was sent or bought.
