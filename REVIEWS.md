# Reviews

## 2027-01-09, at b483c6a
**No bug found.**

### What was tried
- **Puzzles.** Robes 1 to 1500 and G1 to G1500 were checked against a separate model: the notes, the yarn and, for the guild, the count and README.md's limits.
- **Play.** The released page was played in Chromium by mouse, touch and keys, in ten windows from 320 by 480 to 1920 by 1000. Random marks, undos, rub-outs, rows, checks and reloads were compared with a model of the chart, and so were the guild's answers and counts. Each woven row was in sight, and each strip could be sewn in. In four small windows the script lost some taps by scrolling and tapping again at once. None was lost with half a second between taps, nor in quick runs of taps along the chart or on "Undo".
- **Doing it twice.** Quick and slow double clicks on the dialogs' buttons, "Undo" and "Ask the guild", and Enter held on "Undo".
- **Keys.** Ctrl+Z with Caps Lock, on Russian and German layouts, and behind each dialog after Tab or a click outside it.
- **Saves.** Full storage, two unreadable saves in turn, and the version from before "Undo" open in a second tab. That tab says that it can't save, and leaves the newer save alone. With 600 mended robes a click took under 0.1 s, and "Robes" opened in 3 s.

Sound, a real phone and other browsers weren't tried.

### For the owner to decide
Each was seen, and each may be as you want it.
1. **A save that's been set aside never comes back.** Undo a mark on robe 1, and mend it. Serve the version from before "Undo", and weave a row: it shows the notice that the old save has been kept. Serve today's version again: robe 1 is torn, and there's no notice. The old save is readable again under "covered-loom.unread", but nothing on the page restores it. So rolling the site back would cost such a player all of their robes.
2. **A stray tap on "Ask the guild" loses the seal for insight.** It doesn't ask first, and on a phone it's just above the pedals' squares. "Undo" then takes back a mark instead, and only "Start over" gives another try at the seal. This is README.md's open question.
3. **On a phone, "Undo" can change a mark that's off the screen.** On G3 at 360 by 740, scrolled to the foot of the page, the threads' squares are over 200 pixels above the top. An undone thread isn't shown or named, and there's no redo.
4. **Rubbing out a blank chart makes an untouched robe "Begun"** in "Robes", though README.md says that it changes nothing. It isn't a step, and costs nothing.
