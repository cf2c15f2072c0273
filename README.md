# The Covered Loom

This is a puzzle that you play in a browser. A robe has lost a strip, and the loom that wove it has its workings under a cloth. You weave a few rows to work out how the loom is strung, and then you weave a new strip that matches the robe.

## Running it
It's written in Stet, and needs Node 22.15 or later. Stet's pages are experimental, and this one has been tried only in Chromium.

    stet run --watch    # serves it at http://127.0.0.1:8080
    stet prove          # proves the rules
    stet test           # runs the tests, some of them in Chromium
    stet release        # writes the site to site/dist

## A first game
Each of the loom's threads passes through one hidden *frame*, and each pedal lifts several frames. A thread rises exactly when a pressed pedal lifts its frame. The paper beside the loom gives advice as you go. It also has a *chart*, where you mark each thread's frame and the pedals that lift each frame.

The page opens on robe 1, "The Ferryman’s Coat", and says "Yarn for 3 rows".

1. Choose pedal A, and press "Weave with A". Do the same for B, and then for C. The paper now has these rows, where # is a thread that rose.

       Thread  1 2 3 4 5 6 7 8 9
       A       # # # . . . # # #
       B       # . # # . # # . #
       C       . . . # # # . . .

2. Threads that always rise together can share a frame, so read down the columns. Put threads 1, 3, 7 and 9 in frame 1, threads 2 and 8 in frame 2, threads 4 and 6 in frame 3, and thread 5 in frame 4.
3. Under "Lifted by", mark A for frames 1 and 2, and B for frames 1 and 3. Press "Check my chart". You've forgotten a pedal, so the paper says "Your chart wouldn’t weave the row that C wove. The crosses show where."
4. Mark C for frames 3 and 4, and check again. The paper says "Your chart is right, and off comes the cloth! Now find pedals for the robe’s marked row."
5. Weave the five rows of the missing strip, in this order. For A + B, choose both pedals before you weave.

       A + B   # # # # . # # # #
       A       # # # . . . # # #
       B       # . # # . # # . #
       C       . . . # # # . . .
       B + C   # . # # # # # . #

6. Press "Sew it into the robe". The page says "The Ferryman’s Coat, mended", and gives you three *seals*, for thrift, insight and care. The rules below say how each can be lost.

## The rules
### Studying the loom
The *study* is the part of a game before your chart is accepted.

- You choose pedals, singly or together, and weave a row. The keys A to F choose pedals, and W weaves. They go by the letter typed, so a layout without those letters needs Tab and Space.
- Each new row costs one row of yarn, and repeating a row is free. If you run out you borrow more, and lose the seal for thrift.
- After robe 1 there's too little yarn to try every pedal alone. The old weaver's *notes* make up for that. Each is a true fact about the pedals, and has a hint that says which rows to weave.
- Each row is copied to the paper. Once you've charted a pedal, the row has crosses where your chart gets it wrong, and a tick when the chart would weave it.

### Marking the chart
- Marking is free, and so is "Rub out", which clears the whole chart after asking. It's off while the chart is blank.
- A *step* is a mark that's made, moved or taken off, or the whole of a "Rub out". "Undo", Ctrl+Z or Cmd+Z takes back the latest step, at once and for free, and is off when there's none. There's no redo. The keys do nothing behind a dialog, and holding them takes back only one step.
- Undoing changes only the chart, and the ticks, crosses and advice that follow from it. It gives back no row, yarn or seal.
- A line above "Undo" says what it did, as in "Thread 2 is back in frame 1." or "The rubbed-out chart is back." The line goes at the next move, reload or change of robe. Choosing a pedal isn't a move.
- Each robe has its own steps, with no limit.

### Checking the chart
- A chart is accepted if every thread has a frame, and it would weave the loom's row for every choice of pedals, however its frames are numbered. It's then fixed, and "Undo" and "Rub out" go.
- Checking a wrong chart costs nothing if it has a *free fault*, which is one that you could have seen. The first of these that applies is pointed out:
  1. A thread has no frame.
  2. The chart goes against a row that you've woven.
  3. A frame that has threads goes against a note that names pedals.
  4. A pedal has fewer than two marks, counting those on frames with no threads. The first such pedal is named.
- Any other wrong chart makes a *paid check*. The loom spends a row on the first pedal that the chart gets wrong, and you lose the seal for insight.

### Weaving the strip
- The strip has yarn of its own, and any pedals that weave the robe's next row will do. A wrong row loses the seal for care, and is unpicked by the next try.
- You weave the pattern once, and it's repeated there and back for the robe's length.
- After the last row, "Sew it into the robe" takes the place of the button for weaving. The second click of a double click, however slow, presses neither it nor "Next robe".

### Choosing a robe
- "Robes" has two series. The first has seven robes from the village, which bring in five kinds of note, and then as many as you like from the market. The second is the guild's, and is open from the start.
- "Next robe" opens the next one in the same series that isn't mended.
- A robe is "Begun" once a move has been made on it. Checking a blank chart counts, since it changes the advice.
- "Start over" asks first, and then wipes the robe's rows, chart, steps and seals for another try on the same loom. It can't be undone.

### The guild's robes
G1, G2 and so on are harder, because the robe itself is the evidence.

- The robe's rows are on the paper throughout the study, without their pedals. Each pedal, pressed alone, wove one of them, and any other row took several. A row has a tick while some pedals would weave it on your chart. The hints say what to look for, and name no row to weave.
- A *possible loom* is a way to give each pedal one of the robe's rows, such that the notes hold, every row of the robe can be woven, and every row of your study comes out as it did. They're counted beside the yarn. Two pedals could have the same row, but no robe is offered on which that's possible.
- The yarn is the fewest rows that are sure to leave one possible loom, when each may be chosen after seeing the last.
- "Ask the guild" names the first row of a shortest such plan from here, whatever yarn is left. Ties go to fewer pedals, and then by the alphabet. The answer is the paper's advice until the next move, and the button is off once one loom is left.
- Asking costs no yarn, but loses the seal for insight. So while you have that seal the page warns you first, and anything but a yes changes nothing.
- Two more faults are free, after the four above and in this order: a pedal alone weaves none of the robe's rows, or no pedals would weave one of them. The first such pedal or row is named.
- A paid check also tells you that the earlier pedals were right, but the count and the guild's answer go only by the woven rows.
- From G3 on, a robe has five or six pedals, one or two notes, 8 to 48 possible looms, and yarn for one or two rows. It has at most 17 threads, 8 frames and 8 rows. Its rows all differ, some take several pedals, and every thread is up in one and down in another. The hidden loom is drawn evenly from the possible ones.

### Your saved work
- Your work, with its steps, is saved in the browser and shared between tabs. If another tab opens a different robe while a question is showing, a yes to "Start over" still wipes the robe that it named. A yes to "Rub out" or to the guild does nothing.
- Saves from earlier versions open as they were, and their marks can be undone. The first version charged for a pedal with too few marks, and the checks in its saves stay paid for.
- A save that can't be read, because it's from a later version or was edited by hand, gives a new game. A notice says so until it's dismissed or the page is reloaded. The next move *keeps* the old save under the key "covered-loom.unread", or ".unread.2" and so on, and a reload before then shows the notice again. A tab that's already open goes on with its own game, and has no notice.
- A kept save that can be read when the page opens is offered by a notice with "Bring it back", which asks first. Several are offered one after another, oldest first, and "Dismiss" puts them all off until a reload. One that still can't be read stays kept.
- On a yes, each robe that's begun in the kept save comes back as it was there, unless it's mended now. Other robes, and which one is open, stay as they are. That save is then gone from every tab, unless the browser won't store the result, in which case it stays on offer.
- A save under "covered-loom.replaced" isn't offered. A version from before the guild would leave one there when it dropped the guild's work.

### What stays in sight
- A row that's just been woven, repeated or spent by a check is whole in sight, on the loom or on the paper. If it isn't there already, the page scrolls to the nearer copy, and the pedals come too.
- The button for weaving names the chosen pedals and keeps its size, and goes below the yarn if there's no room beside it. It's whole, covers nothing and never widens the page, in windows from 320 pixels wide, or from 360 with a font of 24 pixels.
- "Undo" is beside "Rub out", and stays where it is on the screen even if the advice changes its height.
- "Robes" opens with the present robe whole in sight, and "Close" stays in sight however far it's scrolled.
- In the study of a guild robe, the advice sticks to the top of any window. On a phone the notes are under the robe's rows, so that they can all be seen at once.
- A notice about a save opens whole in sight. The two above are at the top of the page, which opens there. Stet's own, that a change couldn't be saved, is at the foot of the window.

## What's proved
These hold for every loom, chart and game. Each names its claims, in site/src/rules.

| What's proved | Where |
|-|-|
| Threads rise, and charts are accepted, exactly as the rules say. So the loom's own chart is accepted under any numbering. | `Loom.weave`, `Chart.fits`, `Game.check_chart`, `any_numbering_fits` |
| No puzzle gets round the check that its notes are true, each pedal lifts at least two frames, each frame has a thread, and on a guild robe each pedal wove one of the rows. That check is made on every new puzzle. | `Puzzle` |
| Every robe can be mended with all three seals. Once the chart is accepted, some pedals always weave the strip's next row. | `mend_flawlessly`, `never_stuck` |
| The strip keeps just the rows that match, and what's sewn in equals the robe's pattern. | `Game.weave_strip`, `Game.strip_rows` |
| Each new row of the study is paid for once, and nobody borrows while they have yarn. | `Game.weave_sample`, `Game.yarn_left` |
| A mark changes just that mark, and rubbing out leaves the chart blank. Each is free, and is one step if it changes the chart. "Rub out" and "Undo" are possible exactly when they would change it. | game/marking.stet |
| Undoing puts back the chart from before the latest step, changes nothing else, and reports just what changed. | `Game.undo`, `Step.leads_to` |
| A check of a wrong chart is free exactly when there's a free fault. The one that's named is really there, and comes first in the order above. In the first version's saves, only the first three kinds count. | `Game.check_chart`, game/faults.stet |
| A paid check costs the seal for insight and one row, which proves the chart wrong. | `Game.check_chart` |
| A row that's said to prove the chart wrong has a cross, and no thread that the chart gets right has one. | `crossed_threads` |
| Robes from the village and the market need no luck. If you weave just the rows in the hints, and one for each pedal that no note mentions, and only then check, you borrow no yarn and pay for no check. A finished chart that gets those rows right and follows the notes is accepted. | `yarn_is_enough`, thrift.stet, `replay` |
| A mended robe has each seal unless it was lost as the rules say. | `is_earned`, and the claims on each move |
| No move changes the puzzle or an accepted chart, uses a pedal that the loom lacks, or takes back a row or a lost seal. "Start over" isn't a move. | `Game` |
| Replaying saved moves never panics or hangs, whatever they are. | `replay` |
| Bringing back a save changes just the robes that it should, and a robe that's mended in either save ends up mended. | `Workbook.bring_back` |
| The count has each possible loom once and nothing else, and the hidden loom is always among them. A row of the robe has a tick exactly when it should. | `Game.possible_looms`, `the_hidden_loom_is_possible`, `Game.is_ticked` |
| While several looms are left, the guild has an answer that begins a shortest plan. Followed from the start, its answers leave just the hidden loom, with no yarn borrowed. With one loom left, a chart that has no free fault is accepted. | `Evidence`, `Game.guild_answer`, `follow_the_guild`, `one_loom_shows_every_fault` |
| Asking costs only the seal for insight. With one loom left, after the study, or on another kind of robe, it does nothing. | `Game.ask_guild` |
| On a guild robe, the count, the yarn, the guild's answer, the ticks and the free faults give nothing away. They depend only on the robe, its notes, your chart and the woven rows. | `only_rows_tell_looms_apart`, `Puzzle.for_guild` |

Three things are proved of the page itself, and rest on Stet's experimental model of pages.
- "Start over", "Rub out" and "Bring it back" happen only after a yes in a dialog (app.stet).
- The guild is asked only after a yes, or after reading the save again and finding the seal for insight lost (app.stet).
- A new check is never saved as one of the first version's (`bench.play`).

## What's only tested
- **The page.** Tests cover all that it shows and says, including the game above, each note's words and hint, and the line by "Undo". They check that each click and key makes the right move, that a robe is "Begun" only if its paper has changed, and which tune is played. They also check that no row shows before it's woven, and no frame before the chart is accepted.
- **The questions.** Tests cover what each asks, that a yes and a lost seal count only for the right robe, and that nothing else wipes a save.
- **The layout.** Tests cover the rules under "What stays in sight", and that the page fits a phone.
- **The saves.** Tests cover reloads, two tabs, full storage, saves from earlier versions, the notices, and finding the kept saves in order. They check that each robe keeps its own work, and that `replay` hands each move to the right rule.
- **The puzzles.** Tests check that every number they try has a puzzle within the limits above, and that the guild's are varied and quick to make. They pin the first 300 of each series.
- **Three details of the rules.** Tests check that a paid check's row is the first wrong pedal's, that a guild robe has no more yarn than it needs, and how the guild breaks ties.

No test listens to the sound or watches the animation. The hidden loom is in the page's script, so someone who wants to cheat can.

## The code
A save holds only robes' numbers and their moves, and is replayed through the rules. So **a robe's number must always give the same puzzle,** or a mended robe would come back torn. That rules out changing a village puzzle, adding an eighth, or changing what the files that invent puzzles draw.

| In site/src | What's there |
|-|-|
| rules/game.stet, rules/game/ | One game's state, and its moves. rules/fault.stet lists the free faults in order. |
| rules/town.stet, rules/guild.stet | The two series. What they share is in robe.stet and inventing.stet, beside them. |
| rules/clues.stet, rules/plan.stet | Finding the possible looms, and telling them apart. |
| rules/thrift.stet, rules/flawless.stet, rules/fair_play.stet | The promises about whole games. |
| bench.stet, kept.stet | The page's state, and the saves that have been kept. |
| coach.stet, questions.stet, sight.stet | What the page says, what it asks, and where it scrolls. |
| views/ | What the page draws. |
| app.tests, *_page.tests | The page's tests, by subject. Their helpers are in playing.tests, solved.tests, saves.tests and windows.tests. |

The page uses Stet's look, icons, dialogs, shortcuts and list keys. It leaves out these parts.
- It has no extra/data_table, since the chart is a grid of marks that has to line up with the cloth, and has no records to sort or filter.
- It has no extra/undo, since the steps have to come from a save's moves and be covered by the game's claims, and there's no redo and no limit.
- It has no tabs, since "Robes" shows both series at once.
- It has no toasts or tooltips, since the advice and the hints have to stay in sight while you think, on a touch screen too. A toast about a save would cover a phone's pedals or advice.
