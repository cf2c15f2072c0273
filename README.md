# The Covered Loom

A puzzle. A robe has lost a strip, and the loom that wove it has its workings under a cloth.

1. **Study the loom.** Choose pedals, singly or together, and weave a row to see which threads rise. Each new row costs yarn. After the first robe there's too little to try every pedal alone, so use the old weaver's notes.
2. **Fill in the chart** of threads, frames and pedals, and check it. If it's right, the cloth comes off.
3. **Weave the missing strip,** and see it sewn between its neighbors.

There are seven robes from the village, which bring in five kinds of note, and then as many as you like from the market. The guild has a harder series of its own. The keys A to F choose pedals, and W weaves. They go by the letter typed, so a layout without those letters needs Tab and Space. "Undo", Ctrl+Z or Cmd+Z takes back the latest change to the chart. Your work is saved in the browser.

    stet run --watch    # serves it at http://127.0.0.1:8080
    stet prove          # proves the rules
    stet test           # runs the tests, some of them in Chromium
    stet release        # writes the site to site/dist

It's written in Stet, and needs Node 22.15 or later. Stet's pages are experimental, and this one has been tried only in Chromium.

## Undo
- **"Undo", Ctrl+Z or Cmd+Z takes back the latest step** on the open robe, without asking and at no cost, and then the one before. There's no redo. The keys do nothing while a dialog is open, and holding them takes back only one step.
- **A step is a change to the chart:** a mark that's made, moved or taken off, or the whole of a "Rub out". "Rub out" is off while the chart is blank.
- **"Undo" takes back only changes to the chart.** It passes over a woven row, a check and a question to the guild, so rows, yarn, lost seals and the chosen pedals stay as they are. The ticks, the crosses and the advice follow the chart, as they do after any mark.
- **A line above the button says what the latest undo did,** for the keys too: "Thread 2 is back in frame 1.", "Thread 2 has no frame now.", "Pedal A lifts frame 1 again.", "Pedal A no longer lifts frame 1." or "The rubbed-out chart is back." It goes at the next move, reload or change of robe. Choosing a pedal isn't a move. The button stays where it is on the screen, even if the advice changes its height.
- **The button is beside "Rub out",** and is off when there's no step to take back. Once the chart is accepted both buttons go, and the keys do nothing.
- **Each robe has its own steps,** with no limit. They last through a reload, and those in saves from before "Undo" count too. "Start over" wipes them, and can't be undone.

## The guild's robes
G1, G2 and so on are a harder series, in which the cloth is the evidence. They have their own section of "Robes", open from the start, and "Next robe" stays in its series.

- **The robe's rows are on the paper** throughout the study, without their pedals. Each pedal, pressed alone, wove one of them, and any other row took several. A row has a tick while some pedals would weave it on your chart. The notes' hints say what to look for, and name no row to weave.
- **A possible loom** is a way to give each pedal one of the robe's rows, such that the notes hold, every robe row can be woven, and every row of the study comes out as it did. The study counts them, beside the yarn. Two pedals could have the same row, but no robe is offered on which that's possible.
- **The yarn** is the fewest rows that are sure to leave one possible loom, when each may be chosen after seeing the last.
- **"Ask the guild"** names the first row of a shortest such plan from here, whatever yarn is left. Ties go to fewer pedals, and then by the alphabet. It costs no yarn, loses the seal for insight, and is off once one loom is left. The answer is the paper's advice until the next move.
- **While you have the seal for insight, the guild asks first,** and says what you'll lose. Anything but a yes changes nothing, and shows no answer. Once the seal is lost, by asking or by a paid check, it answers at once.
- **Two more faults are free to check,** after the four below and in this order: a pedal alone weaves none of the robe's rows, or no pedals would weave one of them. The first such pedal or row is named.
- **A paid check spends its row on the first pedal that the chart gets wrong,** as on any robe. So a player who knows that learns that the earlier pedals were right. The count and the guild's answer go only by the woven rows.
- **From G3 on,** a robe has five or six pedals, one or two notes, 8 to 48 possible looms, and yarn for one or two rows. It has at most 17 threads, 8 frames and 8 rows. Its rows all differ, some take several pedals, and every thread is up in one and down in another. The hidden loom is drawn evenly from the possible ones.
- **On a phone** the notes are on the paper during the study, under the robe's rows, so that they can all be seen at once. In any window, the advice sticks to the top during that study.

## Saves
- **A save that can't be read** gives a new game, and a notice that stays until it's dismissed or the page is reloaded. The next move sets the old save aside under the key "covered-loom.unread", or ".unread.2" and so on if that's taken, so a reload before then shows the notice again. A tab that's already open keeps the game that it has, with no notice. Only a save from a later version, or one edited by hand, is unreadable.
- **A kept save that can be read when the page opens is offered,** by a notice with "Bring it back", which asks first. One that still can't be read stays kept, and isn't offered.
- **On a yes, each robe that's begun in the kept save comes back as it was there,** with its steps, unless it's mended now. Other robes, and which one is open, stay as they are.
- **That save is never offered again,** in any tab, and its text is gone. But if the browser won't store the result, the save stays kept and on offer.
- **Several are offered one at a time, oldest first,** each as soon as the last is back. "Dismiss" puts them all off until a reload.
- **A save under "covered-loom.replaced" isn't offered.** A version from before the guild would leave one there, when it dropped the guild's work.
- **A notice about a save opens whole in sight.** These two are at the top of the page, and the page opens there. Stet's own, that a change couldn't be saved, is at the foot of the window.

## What the brief left open
- **Running out of yarn doesn't end the game.** You borrow more, and lose the seal for thrift. Repeating a row is free, and the strip has yarn of its own.
- **Checking a chart is free if you could have seen its fault,** which on a robe from the village or the market means just these, looked for in this order: a thread has no frame, the chart goes against a row that you've woven, it goes against a note that names pedals, or a pedal has fewer than two marks. Every mark counts, even on a frame with no threads, and the first such pedal in the alphabet is named. Any other wrong chart costs the row that disproves it, and the seal for insight.
- **Checking a blank chart makes a robe "Begun",** since it changes the advice.
- **A check that's been paid for stays paid for.** The first version charged for a pedal with too few marks, so the checks in its saves are replayed on its terms.
- **A wrong row of the strip** is unpicked by the next try, and loses the seal for care. You weave the pattern once, and it's repeated there and back for the robe's length.
- **"Start over" gives another try at the seals,** on the same loom, and wipes the old ones.
- **A row that's just been woven is in sight,** whole, on the loom or on the paper. That includes a repeated row, and one that a check spends. If it's in sight already the page doesn't move. Otherwise it scrolls to the nearer copy, and the pedals come too.
- **The button for weaving is whole,** names the chosen pedals, covers nothing and never widens the page, in windows from 320 pixels wide, or from 360 with a font of 24 pixels. It keeps its size as they're chosen, and goes below the yarn if there's no room beside it.
- **"Sew it into the robe" takes the place of the button for weaving** after the strip's last row. The second click of a double click doesn't press it, however slow.
- **"Robes" opens with the bench's robe in sight,** whole, and "Close" stays in sight however far the robes are scrolled.

## The rules, and what's proved
These are proved for every loom, chart and game, in site/src/rules. The *study* is the part of a game before its chart is accepted. A mended robe can earn three *seals*: thrift, insight and care.

The proofs are about the rules alone. That a click makes the right move, that the page shows the right result, and that a note's words match its rule (`Note.allows`) are only tested.

| Rule | Where |
|-|-|
| A thread rises exactly when a pressed pedal lifts its frame. | `Loom.weave` |
| A chart is accepted exactly when each thread has a frame, and it weaves the loom's row for every combination of pedals. | `Chart.fits`, `Game.check_chart` |
| So the loom's own chart is accepted however its frames are numbered. | `any_numbering_fits` |
| The missing strip can always be woven: once the chart is accepted, and whatever has been tried since, some of the loom's pedals weave its next row. | `Puzzle`, `never_stuck` |
| The strip keeps a row exactly when it matches the robe's, and the strip that's sewn in equals the robe's pattern. | `Game.weave_strip`, `Game.strip_rows` |
| Every robe can be mended, with all three seals, by a player who marks the right chart. | `mend_flawlessly` |
| No move changes the puzzle, or takes back a row or a lost seal. An accepted chart stays as it is. "Start over" isn't a move, and wipes them all. | `Game`, `replay` |
| The chart and the rows use only pedals that the loom has. | `Game` |
| Marking the chart changes just that mark, and rubbing it out leaves it blank. Neither costs anything. Rubbing out is possible exactly when it would change the chart. | `Game.set_frame`, `Game.toggle_tie`, `Game.clear_chart` |
| Each mark or rub-out that changes the chart is one step, and nothing else is. Undoing takes back the latest step, and leaves the chart exactly as it was before it. | `is_step`, `Game.undo`, and the claims on each move |
| An undo reports the thread, the pedal and frame, or the rub-out that its step changed, and nothing else on the chart changes. The words for it are only tested. | `Step.leads_to`, `Game.undo` |
| Undoing costs nothing, and gives back no row, yarn or seal. It's possible exactly when the study has a step to take back, and then it always changes the chart. | `Game.undo`, `Game` |
| Each new row in the study costs one row of yarn. Nobody pays twice for the same pedals, or borrows while they have yarn left. | `Game`, `Game.weave_sample`, `Game.yarn_left` |
| Checking a wrong chart is free, and loses no seal, exactly when it has a *free fault*: one of the four under "What the brief left open", or of the guild's two. For checks in the first version's saves, only the first three count. | `Game.check_chart`, `Game.shows_free_fault` |
| Checking any other wrong chart costs the seal for insight, and one row that proves it wrong. That this is the row of the first wrong pedal is only tested. | `Game.check_chart` |
| A fault that's pointed out is really there, and a frame with no threads is never said to go against a note. | `Game`, `Game.broken_note` |
| A pedal is named for too few marks only if the chart has none of the first three free faults, and it's the first such pedal. The order of those three is only tested. | `Game.check_chart` |
| When a row is said to prove the chart wrong, it has a cross. No thread that the chart gets right is crossed. | `crossed_threads` |
| On a robe from the village or the market, the yarn is enough, without luck. It pays for the *thrifty rows*, which are those in the notes' hints and one for each pedal that no note mentions. Any finished chart that gets them right and follows the notes is accepted. | `yarn_is_enough`, `thrifty_rows_show_every_fault` |
| On those robes, a player who weaves just the thrifty rows, and all of them before checking, borrows no yarn and keeps the seal for insight, however they mark the chart. | `replay` |
| A mended robe has the seal for thrift unless yarn was borrowed, for insight unless a check was paid for or the guild was asked, and for care unless a row of the strip was wrong. | `is_earned`, and the claims on each move |
| Bringing back a save gives each robe that has moves there just those moves, unless it's mended now. It changes no other robe, nor which one is open, and a robe that's mended in either save ends up mended. | `Workbook.bring_back`, `Workbook.is_mended` |
| Replaying saved moves never panics or hangs, whatever they are. | `replay` |

These are proved for every guild robe, whichever possible loom is under the cloth.

| Rule | Where |
|-|-|
| The count of possible looms includes each of them once, and nothing else. The hidden loom is always among them. | `Game.possible_looms`, `Clues.allow`, `the_hidden_loom_is_possible` |
| The yarn is sure to be enough to leave one possible loom. The fewest rows that would do are worked out exactly, but that the player is given no more than that is only tested. | `Evidence`, `follow_the_guild` |
| While several looms are left the guild has an answer, and it begins a shortest plan from there. How ties are broken is only tested. | `Game.guild_answer` |
| From the start, the rows that the guild names leave just the hidden loom, with no yarn borrowed. | `follow_the_guild` |
| With one loom left, a chart that has no free fault is accepted. | `one_loom_shows_every_fault` |
| The count, the yarn, the guild's answer, the ticks and any free fault give nothing away. They depend only on the robe, its notes, your chart and the rows that have been woven. A paid check does tell you more, as "The guild's robes" says. | `only_rows_tell_looms_apart`, `Puzzle.for_guild`, `Game.check_chart` |
| Asking costs no yarn and loses the seal for insight. With one loom left, after the study, or on another kind of robe, it does nothing. | `Game.ask_guild`, `is_earned` |
| A robe row has a tick exactly when some pedals would weave it on the chart. | `Game.is_ticked` |
| The guild's two faults are named only on its robes, after the other four and in their order, and each names the first that there is. | `Game.check_chart` |

Three things are proved of the page itself, and rest on Stet's experimental model of pages:
- "Start over", "Rub out" and "Bring it back" happen only after a yes in a dialog (app.stet). What the dialogs ask is only tested, and so is that nothing else wipes a save.
- A question to the guild is saved only after a yes in a dialog, or after finding that the seal for insight is lost already (app.stet). That the yes and the seal are the same robe's is only tested.
- A new check is never saved as one of the first version's, which had fewer free faults (`bench.play`).

Every puzzle is checked as it's made: its notes are true, each pedal lifts at least two frames, each frame has a thread, and on a guild robe each pedal wove one of the rows. It's proved that no puzzle gets round that check.

## What's only tested
- **That a robe's number always gives the same puzzle.** A save holds only numbers and moves, so with another loom a mended robe would come back torn. That rules out changing a village puzzle, adding an eighth, or changing what rules/invent.stet or rules/invent_guild.stet draws. Tests pin robes 1 to 300, and G1 to G300.
- That the first version's saves come back as they were. Tests load two of them, and pin the rows, the yarn and the seal for insight in 500 games of its moves.
- That a save from before the guild comes back as it was, and that the two series keep their work apart.
- Finding the kept saves, their order, and that each is offered until it's back and never after, with two tabs or full storage too. Drawn saves are compared with a plain model.
- That a notice about a save opens whole in sight. The page's own two are tried from three places on the page, in four windows.
- That the steps last through a reload, count in a save from before "Undo", belong to one robe and go with "Start over". Random games are also compared with a model that strikes out each undone step and plays the rest afresh.
- That the button and the keys undo, a double click undoes twice, and the keys do nothing behind a dialog.
- That the line by "Undo" has the right words, is in sight, goes when it should and leaves the button still. Drawn steps are tried in five windows.
- That a press on an untouched robe makes it "Begun" only if it changes what's on the paper.
- That each click makes the right move, and that `replay` hands each move to the right rule.
- All that the page shows and says. Page tests read back the cloth, the robe, the chart, the advice, the yarn and the seals, measure the frames' labels, and mend the first eight robes, G1 and G2 from start to finish.
- That the page shows no row before it's woven, and no frame before the chart is accepted.
- That each note's words, and its hint, say what its rule does.
- That the market finds a puzzle for a number, and that after the first robe there's less yarn than pedals. Robes up to 300 are tried for both, and others at random for the first.
- That the guild finds a puzzle for a number, within the limits above. Robes up to G300 are tried, and others at random. G3 to G102 are also tried for their variety and for being made within a second of the tests' reckoned time, and are compared with a slow model of the count, the yarn and the guild's first answer.
- That a woven row is in sight, and that the page moves only for that. Each kind of row is tried on robe 7, in five sizes of window, and a study row on G2 in three.
- That at 360 by 740 the notes and the rows fit together, with the hints folded, on G2 and on a robe as tall as any.
- That "Undo", "Rub out" and "Check my chart" fit together on a phone, and that "Robes" opens with the bench's robe and "Close" in sight. Five robes are tried, in four sizes of window.
- That the button for weaving has room. Robe 6 is tried in six windows, and drawn robes, stages and pedals in seven widths. A test can't set the browser's font, so a window of two thirds the size stands in for one of 24 pixels.
- That a double click on the strip's last row doesn't sew, and that one on "Sew it into the robe" doesn't land on "Next robe".
- Saving, the notice about a save that can't be read, two tabs at once, the keys, which tune is played, and fitting a phone.

No test listens to the sound or watches the animation. The hidden loom is in the page's script, so someone who wants to cheat can.

## The code
site/src/rules has the rules, with no vars or views. For the guild, clues.stet finds the possible looms, plan.stet tells them apart, and fair_play.stet has the promises. bench.stet has the page's state, which is saved as a list of moves and replayed through those rules. coach.stet has what the page says, kept.stet finds the saves that were set aside, sight.stet scrolls to what has to be seen, and views/ has what it draws.

The page uses Stet's look, icons, dialogs, shortcuts and list keys. It leaves out these parts:
- extra/data_table, since the chart is a grid of marks that has to line up with the cloth, and has no records to sort or filter.
- extra/undo, since the steps have to come from a save's moves and be covered by the game's claims, and there's no redo and no limit. `Game` keeps a plain list of steps.
- Tabs for the two series, since the wardrobe shows both at once, as sections.
- Toasts and tooltips, since the advice and the hints have to stay in sight while you think, on a touch screen too. A notice about a save is the look's `alert`, since on a phone a toast that stayed would cover the pedals or the advice.
