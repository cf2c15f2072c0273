# Reviews

## 2027-01-09, at b483c6a
**No bug found.**

### What was tried
- **Puzzles.** Robes 1 to 1500 and G1 to G1500 were checked against a separate model: the notes, the yarn and, for the guild, the count and README.md's limits.
- **Play.** The released page was played in Chromium by mouse, touch and keys, in ten windows from 320 by 480 to 1920 by 1000. Random marks, undos, rub-outs, rows, checks and reloads were compared with a model of the chart, and so were the guild's answers and counts. Each woven row was in sight, and each strip could be sewn in. In four small windows the script lost some taps by scrolling and tapping again at once. None was lost with half a second between taps, nor in quick runs of taps along the chart or on "Undo".
- **Doing it twice.** Quick and slow double clicks on the dialogs' buttons, "Undo" and "Ask the guild", and Enter held on "Undo".
- **Keys.** Ctrl+Z with Caps Lock, on Russian and German layouts, and behind each dialog after Tab or a click outside it.
- **Saves.** Full storage, two unreadable saves in turn, and the version from before "Undo" open in a second tab. That tab says that it can't save, and leaves the newer save alone. With 600 mended robes a click took under 0.1 s, and "Robes" opened in 3 s.

Sound, a real phone and other browsers weren't tried.

### For the owner to decide
Each was seen, and each may be as you want it.
1. **A save that's been set aside never comes back.** Undo a mark on robe 1, and mend it. Serve the version from before "Undo", and weave a row: it shows the notice that the old save has been kept. Serve today's version again: robe 1 is torn, and there's no notice. The old save is readable again under "covered-loom.unread", but nothing on the page restores it. So rolling the site back would cost such a player all of their robes.
2. **A stray tap on "Ask the guild" loses the seal for insight.** It doesn't ask first, and on a phone it's just above the pedals' squares. "Undo" then takes back a mark instead, and only "Start over" gives another try at the seal. This is README.md's open question.
3. **On a phone, "Undo" can change a mark that's off the screen.** On G3 at 360 by 740, scrolled to the foot of the page, the threads' squares are over 200 pixels above the top. An undone thread isn't shown or named, and there's no redo.
4. **Rubbing out a blank chart makes an untouched robe "Begun"** in "Robes", though README.md says that it changes nothing. It isn't a step, and costs nothing.

## 2027-01-09, at b78e0c7
**One small bug, in the layout.** No lost work or wrong answer was found.

### Bug: with many pedals chosen, the button for weaving leaves a phone's screen
- **Input.** With no save, in Chromium as a touch phone of 360 by 740, open robe 6. At the top of the page, tap pedals A to F.
- **The right answer.** The button stays whole at the foot of the screen, and the page doesn't scroll sideways, as on G3 with the same six pedals. SPEC.md lets the player press pedals together, README.md says that the page fits a phone, and a phone has no other way to weave.
- **What it did.** The page grew to 396 pixels wide. The button and the yarn dropped out of sight, with the button's top at 753. A swipe up brought it back, with its right end cut off. Robe 8 did the same, and on robe 7 the button was partly off the screen. Weaving the row put the page right.
- **With less room it takes fewer pedals.** On robe 6 at 320 by 568, four pedals put nearly half of the button below the screen. At 360 by 740 with the browser's font at 20 pixels, three put two thirds of it there. At 24 pixels, two hide it all, such as the A + C that the first note's hint asks for.
- **In two columns it runs onto the paper.** At 768 by 1024 that takes three pedals. At 844 by 390, six pedals cover the chart's frame numbers and part of pedal A's squares.

### What was tried
All of it was on the released page in Chromium, where the last review hadn't looked.
- **Solving from the page alone.** A script read only the drawn cloth, the notes' words and the hints, and mended 120 village and market robes and 120 guild robes, numbered up to 7224. It shuffled the frames' numbers, and wove the strip with as many pedals as would do. Each earned three seals. The count of looms, the guild's least yarn, the frames' labels and the rows' spoken labels all agreed with it.
- **Layout.** Eight states of a game, from 320 to about 2000 pixels wide, with fonts of 16, 20 and 24 pixels. The rows and their pedals always lined up with the chart. With the larger fonts, a phone under about 400 pixels wide can scroll sideways on guild robes too. In high contrast, light and dark, the marks and the chosen pedals are plain.
- **Sound,** measured at the page's output. Five rows at once don't clip, and turning it off lasts through a reload.
- **Keys.** Robe 1 was mended with the keyboard alone. The pedals' keys work with Caps Lock and on a French layout, and do nothing behind the four dialogs.
- **Doing it twice.** Quick and slow double clicks on "Next robe", "Check my chart" and the button for weaving, in eight windows, did no harm.
- **Saves.** With storage blocked, the game plays and says that it can't save. A tab that comes back by the Back button, or from being frozen, has the other tab's marks, and two tabs that take quick turns lose none. With 20,000 moves on one robe and all 63 rows woven, a click took about 0.1 s.

A real phone, a screen reader and other browsers weren't tried.

### For the owner to decide
1. **The pedals' keys go by the letter typed.** On a Russian layout the A key chooses no pedal, though the last review found that Ctrl+Z works there. Tab and Space still reach the pedals.
2. **"Ask the guild" can appear where "Next robe" was,** as it does from G2 to G3 at 1280 by 800. A double click is safe, but a second, separate click there loses the new robe's seal for insight. This is another way into the last review's second point.
