# The Covered Loom

A puzzle. A robe has lost a strip, and the loom that wove it has its workings under a cloth.

1. **Study the loom.** Choose pedals, singly or together, and weave a row to see which threads rise. Each new row costs yarn. After the first robe there's too little to try every pedal alone, so use the old weaver's notes.
2. **Fill in the chart** of threads, frames and pedals, and check it. If it's right, the cloth comes off.
3. **Weave the missing strip,** and see it sewn between its neighbors.

There are seven robes from the village, which bring in five kinds of note, and then as many as you like from the market. The keys A to F choose pedals, and W weaves. Your work is saved in the browser.

    stet run --watch    # serves it at http://127.0.0.1:8080
    stet prove          # proves the rules
    stet test           # runs the tests, some of them in Chromium
    stet release        # writes the site to site/dist

It's written in Stet, and needs Node 22.15 or later. Stet's pages are experimental, and this one has been tried only in Chromium.

## What the brief left open
- **Running out of yarn doesn't end the game.** You borrow more, and lose the seal for thrift. Repeating a row is free, and the strip has yarn of its own.
- **Checking a chart is free if you could have seen its fault:** a thread with no frame, or a row or a note that it goes against. Any other wrong chart costs the row that disproves it, and the seal for insight.
- **A wrong row of the strip** is unpicked by the next try, and loses the seal for care. You weave the pattern once, and it's repeated there and back for the robe's length.

## The rules, and what's proved
These are proved for every loom, chart and game, in site/src/rules.

| Rule | Where |
|-|-|
| A thread rises exactly when a pressed pedal lifts its frame. | `Loom.weave` |
| A chart is accepted exactly when each thread has a frame, and it weaves the loom's row for every combination of pedals. | `Chart.fits`, `Game.present_chart` |
| So the loom's own chart is accepted however its frames are numbered. | `any_numbering_fits` |
| The missing strip can always be woven: whatever has happened so far, some of the loom's pedals weave its next row. | `Puzzle`, `never_stuck` |
| The strip keeps a row exactly when it matches the robe's, and the strip that's sewn in equals the robe's pattern. | `Game.weave_strip`, `Game.strip_rows` |
| The yarn is enough, without luck. It pays for rows such that any finished chart that gets them right, follows the notes and uses only the loom's pedals is accepted. | `yarn_is_enough` |
| Nobody pays twice for the same pedals, and checking a chart only ever costs a row that proves it wrong. | `Game`, `Game.present_chart` |

That the notes are true, that each pedal lifts at least two frames and that each frame has a thread are checked whenever a puzzle is made. It's proved that no puzzle gets round that check.

## What's only tested
- All that the page shows and says. Page tests read back the cloth, the robe, the chart, the yarn and the seals, and mend the first eight robes from start to finish.
- That each note's words, and its hint, say what its rule does.
- Marking the chart, which of its faults are free to check, the count of yarn left, and the seals.
- That the market finds a puzzle for a number. Robes 8 to 300 are tried, and others at random.
- Saving, two tabs at once, the keys, and fitting a phone.

No test listens to the sound or watches the animation. The hidden loom is in the page's script, so someone who wants to cheat can.

## The code
site/src/rules has the rules, with no vars or views. bench.stet has the page's state, which is saved as a list of moves and replayed through those rules. coach.stet has what the page says, and views/ has what it draws.

The page uses Stet's look, icons, dialogs, shortcuts and list keys. It leaves out these parts:
- extra/data_table, since the chart is a grid of marks that has to line up with the cloth, and has no records to sort or filter.
- extra/undo, since a second click takes a mark back, and spent yarn mustn't come back.
- Toasts and tooltips, since the advice and the hints have to stay in sight while you think, on a touch screen too.
