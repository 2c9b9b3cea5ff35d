# Reviews

## 2027-01-09, at e1c4f56

### What was tried
- On the built server: a visitor and a rival at the queries for cuts, work, addresses and the record; a repeated hand-in; hand-ins racing the close; odd titles; the largest brief; a record among 600 cuts (8 ms); and a kill and restart.
- In scenes, mostly in Chromium: trims at widths from 360 to 1280 pixels, the page's score and running time for 40 cuts against the server's code, 120 clips, one-second shots, a seven-way tie, Escape in dialogs, Undo, an outage, a stale tab, inviting an address that's taken or disabled, and about 2,400 random steps.

No score, place or record was wrong, and no rival saw what was private. The bugs are all on the page.

### Bugs, worst first
Each uses the sample. The plain cut is The garage, Dinner, The phone call, Footprints and The morning train, all whole.

1. **On a small laptop or a tablet, the final clip's controls are cut off.**
   - Input: in a window of 1024 by 768, open the cutting room with the plain cut, and scroll to The morning train.
   - Right: its two thumbs, Split and Take out are in view, as the other clips' are. Trimming is the editor's job (SPEC.md), and every cut of the sample has to end on this shot.
   - Seen: the pane ends at x = 584. The end thumb (to 632), the last two seconds of the strip and Take out (604 to 630) are out of sight, and Split is cut in half. The wheel doesn't scroll the pane sideways. Take out is still wholly hidden at 1080, and partly up to 1152. On a phone, the same clip spills out of its card at 360, and scrolls the page sideways at 320.

2. **A note about an earlier cut is passed off as being about the new one.**
   - Input: Cy hands in the plain cut. Mia opens it and types the note "Lose the harmonica." Before saving, she clicks Brief. Cy hands in another cut. Mia presses Back, which restores her text, and saves it. A reload in place of Brief and Back does the same.
   - Right: Cy reads "mia, on an earlier cut of yours". NOTES.md says that a note is "about the cut that was on their screen when they began typing".
   - Seen: Cy reads "mia, on your cut", over a cut that no longer has the harmonica. Mia gets no warning: "They've changed their cut since you wrote it" is there before the reload, and gone after it.

3. **A trim moves its own slider.** The ticket says "Nothing should move under a thumb during a trim". The drag goes on, and saves the right seconds.
   - Input: on a phone 375 or 360 pixels wide, use The morning train, and drag its end thumb from second 10 to 9. Seen: its title wraps, and the slider drops 23 pixels, which is its own height, and narrows by 9 to 13. Moving the first thumb to second 2 does the same at 1024, 1100 and 1200.
   - Input: in the plain cut, trim The morning train to seconds 1–2, scroll to the end of the list, and drag its end thumb back out. Seen: the slider drops 27 pixels at second 3, at widths of 390 and 1280. At 1280 it drops 22 more at second 7.

4. **Other people move the slider during a trim,** against the same sentence of the ticket.
   - Input: at 390 pixels, with the page at its top, Cy holds a thumb of The garage while Bo hands in the contest's first cut. Seen: the heading gains "· 1 cut" and wraps, and the slider drops 29 pixels.
   - Input: Cy, who has handed in, holds that thumb while Mia saves a one-sentence note. Seen: it drops 93 pixels.

### For the owner to decide
Each was seen, and each follows from a rule in README.md or NOTES.md.
- **A closed contest gives away the answer to an open one on the same exercise.** Ann hands in the same cut of 100 to two samples, and one closes. Cy copies it from those results into the other, and shares first place with her. The record has no link to the film, but its title and editor say where to look.
- **A contest whose mentor is disabled can't be closed,** even by an admin, so its editors never get results.
- **A mentor's record may be a cut that's still private,** with nothing to say so. Mia's brief showed "Record: 100, “First” by ann" while Cy's showed none. If she shows her screen to a class, that gives away Ann's score. This is the open question in NOTES.md.
- **Renaming a cut gives up a tied record.** Ann handed in 100 a minute before Bo, and then changed only her title. The record became Bo's, though the ticket gives a tie to the cut "that was handed in first". The Rename dialog doesn't warn of it.
- **Edits can be lost.** After 40 seconds offline, two edits were taken back with notices, and Redo couldn't restore them. A trim from a tab that hadn't heard of another device's trim of that clip was dropped with no notice, under "Work saved".
