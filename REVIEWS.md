# Reviews

## 2027-01-09, at e1c4f56

### What was tried
- On the built server: a visitor and a rival at the queries for cuts, work, addresses and the record; a repeated hand-in; hand-ins racing the close; odd titles; the largest brief; a record among 600 cuts (8 ms); and a kill and restart.
- In scenes, mostly in Chromium: trims at widths from 360 to 1280 pixels, the page's score and running time for 40 cuts against the server's code, 120 clips, one-second shots, a seven-way tie, Escape in dialogs, Undo, an outage, a stale tab, inviting an address that's taken or disabled, and about 2,400 random steps.

No score, place or record was wrong, and no rival saw what was private. The bugs are all on the page.

### Bugs, worst first
Each uses the sample. The plain cut is The garage, Dinner, The phone call, Footprints and The morning train, all whole.

1. **On a small laptop or a tablet, the final clip's controls are cut off.**
   - Input: in a window of 1024 by 768, open the cutting room with the plain cut, and scroll to The morning train.
   - Right: its two thumbs, Split and Take out are in view, as the other clips' are. Trimming is the editor's job (SPEC.md), and every cut of the sample has to end on this shot.
   - Seen: the pane ends at x = 584. The end thumb (to 632), the last two seconds of the strip and Take out (604 to 630) are out of sight, and Split is cut in half. The wheel doesn't scroll the pane sideways. Take out is still wholly hidden at 1080, and partly up to 1152. On a phone, the same clip spills out of its card at 360, and scrolls the page sideways at 320.

2. **A note about an earlier cut is passed off as being about the new one.**
   - Input: Cy hands in the plain cut. Mia opens it and types the note "Lose the harmonica." Before saving, she clicks Brief. Cy hands in another cut. Mia presses Back, which restores her text, and saves it. A reload in place of Brief and Back does the same.
   - Right: Cy reads "mia, on an earlier cut of yours". NOTES.md says that a note is "about the cut that was on their screen when they began typing".
   - Seen: Cy reads "mia, on your cut", over a cut that no longer has the harmonica. Mia gets no warning: "They've changed their cut since you wrote it" is there before the reload, and gone after it.

3. **A trim moves its own slider.** The ticket says "Nothing should move under a thumb during a trim". The drag goes on, and saves the right seconds.
   - Input: on a phone 375 or 360 pixels wide, use The morning train, and drag its end thumb from second 10 to 9. Seen: its title wraps, and the slider drops 23 pixels, which is its own height, and narrows by 9 to 13. Moving the first thumb to second 2 does the same at 1024, 1100 and 1200.
   - Input: in the plain cut, trim The morning train to seconds 1–2, scroll to the end of the list, and drag its end thumb back out. Seen: the slider drops 27 pixels at second 3, at widths of 390 and 1280. At 1280 it drops 22 more at second 7.

4. **Other people move the slider during a trim,** against the same sentence of the ticket.
   - Input: at 390 pixels, with the page at its top, Cy holds a thumb of The garage while Bo hands in the contest's first cut. Seen: the heading gains "· 1 cut" and wraps, and the slider drops 29 pixels.
   - Input: Cy, who has handed in, holds that thumb while Mia saves a one-sentence note. Seen: it drops 93 pixels.

### For the owner to decide
Each was seen, and each follows from a rule in README.md or NOTES.md.
- **A closed contest gives away the answer to an open one on the same exercise.** Ann hands in the same cut of 100 to two samples, and one closes. Cy copies it from those results into the other, and shares first place with her. The record has no link to the film, but its title and editor say where to look.
- **A contest whose mentor is disabled can't be closed,** even by an admin, so its editors never get results.
- **A mentor's record may be a cut that's still private,** with nothing to say so. Mia's brief showed "Record: 100, “First” by ann" while Cy's showed none. If she shows her screen to a class, that gives away Ann's score. This is the open question in NOTES.md.
- **Renaming a cut gives up a tied record.** Ann handed in 100 a minute before Bo, and then changed only her title. The record became Bo's, though the ticket gives a tie to the cut "that was handed in first". The Rename dialog doesn't warn of it.
- **Edits can be lost.** After 40 seconds offline, two edits were taken back with notices, and Redo couldn't restore them. A trim from a tab that hadn't heard of another device's trim of that clip was dropped with no notice, under "Work saved".

## 2027-01-09, a second look, at e5ba598
The code is the same as in the review above, so its findings still stand and aren't repeated.

### What was tried
- In Chromium against the built server: scrolling, tapping and reordering by touch, double clicks and double taps, a session that ends during an edit, Back after signing out, long titles, and names written right to left.
- A class of 120 handing in at once on the largest brief (0.9 s), all five pages of its results against the server's, two of its cuts side by side, and a restart.
- Accounts: joining at an address that's invited or differs only in its capitals, a changed password, a demoted mentor's contests, and restarts with another ADMIN_EMAIL.
- In scenes: the mentor's forms, including from two tabs; editing and Undo by keyboard; a run of edits with late, lost or repeated calls; a close or a withdrawal under an open form; and a hand-in with a full or failing disk and a power cut.

No score or place was wrong, and nobody saw what was private. The bugs are again all on the page.

### Bugs, worst first
Each uses the sample. The plain cut is as above, and the tight cut is the one in TICKET.md.

1. **On a touch screen, scrolling the list of clips trims one, and saves it.**
   - Input: at 390 by 800, with the plain cut, show Your cut. Put a finger on the line between The garage's thumbs, 40% of the way along, and swipe straight up to scroll.
   - Right: the list scrolls, and the cut is still 52 s and 84. The editor touched neither thumb and made no sideways move.
   - Seen: the list scrolls, and The garage is saved as seconds 6–12. That drops its damning clue, and leaves 47 s and 80. By then that clip's seconds, the score and Undo have all scrolled out of sight, so nothing on the screen shows it. Undo restores it, if it's noticed.
   - It happens within 18 pixels above or below each slider, which is about a sixth of the list's height, and on a tablet 1180 wide too. A swipe down from the middle of The morning train's slider cut out the reveal. This was with Chromium's touch emulation, not a real phone.

2. **A note is labelled with the wrong cut, in two more ways than bug 2 above.** Neither needs a reload during the typing. NOTES.md says that a note is "about the cut that was on their screen when they began typing".
   - Input: Cy hands in the plain cut. The mentor opens it, types one letter in the note and deletes it. Cy hands in the tight cut. The mentor, who now sees that, writes "Much tighter." and saves. Right: Cy reads "on your cut". Seen: "on an earlier cut of yours". The mentor's empty box already said "They've changed their cut since you wrote it", when there was no note.
   - Input: the mentor saves "Lose The glove box." on the tight cut, and Cy replaces that with the plain cut. The mentor opens it, types nothing, and presses Save note. Right: it's still "on an earlier cut of yours". Seen: "on your cut", over a cut that has no glove box.

3. **A Hebrew name garbles the running time in a cut's credits.**
   - Input: an editor named דנה כהן hands in the tight cut, and a rival opens it after the close.
   - Right: "Cut by NAME · 45 s · place 1".
   - Seen, from left to right: "Cut by 45 · NAME s · place 1".

### For the owner to decide
Each was seen, and none breaks a written rule.
- **Nobody can take down an abusive title, and it can become every later class's record.** A trainee handed in the tight cut as "Our mentor is a fool". An admin disabled them before the close, but the cut still won. Newly loaded samples then showed "Record: 100, “Our mentor is a fool” by Ann", to the mentor and to a trainee. Nothing can beat 100, and neither a mentor nor an admin can remove or retitle a cut, even before the close.
- **A trainee can enter twice, and under a rival's name.** That "Ann" was Bo, who joined again as bo+2@example.com. Only the contest's mentor sees the address, so the class takes the cut for Ann's. README.md only warns that a mentor could use a second address.
- **A contest can open in which every cut scores 0.** In the sample, make the only goal "suspect the driver at the very end", and have clues fade in 5 s. The reveal accuses the niece, so no cut that keeps the rules can meet it. It opens with no warning, and can't be changed or deleted after that. NOTES.md says that nothing checks for full marks.
- **Removing a goal and adding it back loses the record.** With the sample's fourth goal, the brief reads just as before, and nothing says why the record has gone. NOTES.md allows this.
- **One long title pushes everyone's score out of sight in the results.** With a title of 60 characters, the Score column starts at x = 1111, in a window 820 or 1024 wide. With a long address too, its mentor loses it at 1280. The table does scroll sideways.
- **The chart jumps as a cut plays,** on a phone or with two cuts side by side, as the reasons above it grow and shrink. On a phone that's up to 39 pixels for the sample, and 77 if its clues fade in 60 s. Side by side on the largest brief, it's over 2,000.
