# Keeping the White Streak

A small game about a variegated houseplant. Green and white cells share its stem and compete for its growing tip. White is prized but makes no food, and green tends to take over.

- **Grow a leaf.** Days pass until the plant has saved enough sugar, and a leaf unfolds from the cells that founded it.
- **Drag the plant** to turn it and read its stripes. Tap a bud or a leaf to see it under a lens.
- **Cut above a bud** that straddles both colors. It becomes the new tip, and the top goes on your shelf. Tap a cutting there to grow it on.
- Keep up a streak of two-colored leaves, and fill the album with all seven patterns, including the half-moon.

The arrow keys turn the plant and choose a bud, G grows and C cuts. The garden is saved in the browser, and the camera button downloads a picture of the plant.

It's written in Stet, whose pages are experimental, and it has been tried only in Chromium. Running it needs Node 22.15 or later, and the page tests need Chromium.

    stet run --watch    # serves the page
    stet test           # checks the code and runs its tests
    stet prove          # proves the claims
    stet release        # writes the site to site/dist

## The rules

The tip is a ring of 32 cells. Before each leaf, every cell is challenged by a neighbor up to two places away. A green challenger takes the place 52 times in 100, and a white one 28. The ring then becomes a node of the stem, where 16 cells found the leaf and the middle 8 of those hold the bud. Each leaf is 135 degrees further round than the last.

The brief left these open, so they were decided here.

- Only leaves count toward sugar. Each day a green cell makes 4, and every cell eats 1. A leaf costs 300 and uses up all that was saved. A plant that's at most a quarter green stops growing, but nothing dies.
- A bud wakes only once, and each of its cells divides into four to fill the new tip. A cut above the top bud only pinches out the tip, and gives no cutting.
- A plant has at most 8 leaves, and the shelf holds 16 plants. When it's full, a cut that would give a cutting is refused until a plant is given away.
- Only the plant on the bench grows. A cutting starts with no sugar, and is potted when it opens a leaf. Its roots are for show.
- The nursery has another plant whenever the shelf has room, so the game can't be lost.

## What's proved

These hold for every plant and all luck. The claims are in cells.stet, leaf.stet, plant.stet, garden.stet, album.stet and blade.stet.

- **A bud starts with exactly the cells at its place on the stem,** four of each and in the same order.
- **A wholly green tip stays green,** and its leaves are green. Likewise for white: a color that the tip has lost never comes back by growing.
- **A leaf opens only when green tissue has paid for it,** and opens on that very day if the plant has room. A plant with no green in its leaves never opens one. The forecast is the first day on which the savings reach the cost.
- **Existing leaves keep their patterns.** Growing and cutting change no leaf's founding cells or seed, and after a cut each leaf is on the plant or its cutting.
- A cut is refused only if there's no sleeping bud there or no room for the cutting, and a refused cut changes nothing.
- Swapping loses no plant, and giving one away removes only that one.
- A leaf is called a half-moon exactly when one side is all white and the other all green. It's called all green or a ghost exactly when it has one color.
- The streak goes up by one for each two-colored leaf that the album is given, and back to 0 for any other.
- The flecks worked out for one side of a leaf have only the colors that founded that side.

## What's only tested

- That green takes over most tips in the long run. It's proved only that green is given better odds in a challenge.
- All that's drawn. Page tests read back pixels of the stem, the buds, the leaves, the slices and the shelf. One checks that a leaf is painted the same after it has been cut off, grown on and reloaded.
- The other four patterns, the album's counts, the advice, and the figures on the cards.
- That the buttons, the keys and the pointer ask for the right things, including double clicks, interrupted gestures, a second tab, saving and small screens.

The animations, the roots and what's in the downloaded photo have no tests of how they look.

## The code

It's all in site/src.

| Part | Files |
|-|-|
| The rules, with no vars or views | cells, leaf, plant, garden, album, nursery, advice |
| Shapes and motion, likewise | geometry, blade, pose, camera, turntable, scene |
| Painting | pen, and the files that start with paint_ |
| State | game, commands, photo |
| Views | app, bench, stage, shelf, help, album_page, the three cards, portrait, slice, thumbnail |

The page uses Stet's look, icons, dialogs, toasts, shortcuts and gestures. It leaves out extra/sortable, since the shelf isn't put in order by hand, and extra/zoomable, since a drag turns the plant and the picture fits itself. It leaves out extra/undo because a cut is meant to be final, and widgets/tooltips because its few hints are short enough for a `title`.
