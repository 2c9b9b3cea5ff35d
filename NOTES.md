# Notes

## Open questions
None.

## Rules that always hold
| Who | May see | May do |
|-|-|-|
| A visitor | Nothing | Join as a trainee, and sign in |
| A trainee | Open and closed contests, how many cuts each has, their own work, and every cut in a closed contest | Work on one cut for each open contest, hand it in, replace it and withdraw it |
| A mentor | Also their own drafts, the cuts handed in to their own contests, and people's email addresses | Also set, open and close their own contests, write notes on those cuts, copy any brief that they can see into a new draft, invite trainees, and delete their unaccepted invitations, unless they're disabled |
| An admin | What a mentor may | Also give out roles, and disable or enable anyone else |

The film:

1. A viewer learns a clue if the second that reveals it survives the trim, and not otherwise.
2. A cut's running time is exactly the sum of its kept seconds.
3. Nobody comes under suspicion without a clue that the viewer has already seen.
4. All work uses only the contest's footage, shows no second twice, and has no more clips from one shot than its contest allows. A cut that's handed in is also within the running time, and keeps the other cutting rules.
5. A cut's score is the one that the simulated viewer gives it. Nobody can choose a score. That stays true from one version of the app to the next, so a saved score always agrees with the marks beside it.
6. A split alone never changes the running time, any suspicion or the score.

The contest:

7. Until the close, nobody but me and the contest's mentor sees my cut or its score, not even an admin.
8. Once a contest is closed, no cut in it is added, changed or removed, and it never reopens.
9. Only I can change my cut, and a mentor can't enter their own contest.
10. Everyone gets the same footage and assignment: neither changes once the contest is open.
11. Only a mentor can set a contest, and only its own mentor can change, open or close it.
12. Work that I haven't handed in is seen by nobody else, ever, and can't change after the close. Scrolling never changes it.
13. Only the contest's mentor can write a note on my cut, and only the two of us can read it. It only says "on your cut" if it was written about the cut that I have in now.
14. A record is a real cut's score, title and editor, from a closed contest on the same exercise, and everyone sees the same one. It changes no score, place or count of cuts, nor whether a cut can be handed in.
15. A contest's screens give my email address only to its own mentor, and only while they're a mentor or an admin.
16. Nobody but an admin can disable or enable my account, or delete my invitation while I'm disabled.

## Other rules
### Briefs and contests
- A brief has up to 6 characters, 30 shots of up to 30 seconds and 5 clues each, and 5 goals. The mentor sets both a shortest and a longest running time, from 2 to 300 seconds, and a clue fades in 5 to 120.
- Goals that plainly contradict each other are refused, and so are two characters or two shots with the same name.
- A draft can open once it has two characters, two shots, some cut that keeps both the cutting rules and the running time, a goal, and a clue against anyone whom a goal needs one for. Its mentor can try it in the cutting room, where their cut isn't saved.
- Only a draft can be deleted. A contest has no deadline, so one whose mentor has left stays open. A mentor who is made a trainee still runs the contests that they set.
- Renaming or replacing a cut hands it in anew, which counts in a tie, both in the results and for the record.
- The figures for the footage's use count each cut that's handed in once for each shot, however many clips it has of it.

### The cutting rules
A new draft has 3, 2 and none, the sample has 3, 3 and the clue in The morning train, and a brief from before there were rules has 1, 1 and none. "Reuse footage" copies them.
- The most clips from one shot is from 1 to 4. Once a shot has that many, it can't be split or added to.
- The shortest clip is from 1 to 10 seconds. Each clip is measured alone, even if it carries straight on from the one before. A shot that's shorter than that may be used whole.
- The reveal is one clue or none, and the final shot has to show it. It follows its clue if that moves to another second, and neither the clue nor its shot can be removed while it's the reveal.

### The cutting room
- A clip is one unbroken run of a shot's whole seconds, which are numbered from 1. It keeps both its first and its last, and a shot's clips may go in any order.
- Work is saved as it's done. It's charted and scored even if it can't be handed in, and the room says why it can't.
- An editor can split a clip after any of its seconds but the last, or add more of a shot, which puts its longest unused run at the end, the earliest if tied. Taking a shot out from the footage removes all its clips. A clue is only called "Cut out" if no clip keeps it.
- Each edit is one step of Undo. Undo and Redo only take back or repeat what was done in that tab, and their steps end when the cut changes in any other way, as on another device.
- An edit leaves alone a clip that has since been trimmed or split elsewhere, and a move does nothing if the clip that it was to go before has changed or gone. There's no notice, and the tab then shows the saved work.
- Edits that can't reach the server for 30 seconds are taken back, each with a notice.
- From 320 to 1400 pixels, a clip's strip, thumbs and buttons are wholly inside its card, and only a film's title is ever cut short in the toolbar.
- After the close, an editor who has clips saved keeps their cutting room, where they can only play that work. It says whether the work is the cut that they handed in, differs from it, or isn't in the contest, which covers a cut that was withdrawn.

### Sliders
- A trim stops at a second that another clip has.
- A finger trims by dragging sideways, or by a tap that isn't stopping a scroll. A swipe up or down from on or near a slider only scrolls, and adds no step to Undo. A clip is moved by its handle, beside its title.
- While a thumb is held, its slider keeps its place and width on the screen. News, such as the count of cuts, a note, a record or an edit from another device, is shown once it's let go. A close locks the room at once, and that trim isn't saved.

### The viewer and the score
- What's left of a clue is rounded toward zero to whole points, and each goal's percentage is rounded down before they're averaged.
- "Until the final shot" is a share of the seconds before that shot, however few, and those include its own earlier clips. A film of one shot earns nothing for a goal about what comes before it.
- A shot is named for a goal only if one of its clues still has points in a second that's judged. Where someone should be suspected, clues against them help in the seconds that they are. In the others, their alibis hurt, and so do clues against anyone who has reached the line with at least as many points. Where someone should be overlooked, their alibis help in the seconds that they are, and clues against them hurt in the others. A planted clue's shot helps. An alibi only counts in a second when the clues against its character, alibis aside, add up to the line or more.
- The lists of shots that helped, hurt or caused a turn name each once. The figures beside a character's suspicion are one for each clue, so they may repeat a shot.
- A clue's subtitle stays through a split, and ends at a cut to another shot.
- The chart has times along its axis. Its bands leave out a label that has no room for its first few letters, and each has the full name as a tip.

### The record
- It may come from any mentor's contest. It's shown as plain text, in the brief and near the score in the cutting room, and is kept up to date.
- A character, shot, clue or goal that's removed and typed in again may make a brief another exercise. A sample from before the cutting rules is another exercise too, since its rules differ from today's.

### Notes
- A mentor can write or change a note before or after the close, as long as its editor has a cut in.
- A note is about the cut that was on the mentor's screen when they began typing. Emptying the box, or putting it back to the saved text, starts afresh. If that cut is replaced or withdrawn, the note stays and says that it's about an earlier one. The mentor is warned of that too, though never under an empty box.
- Unsaved text stays on the mentor's device with its cut, through a reload, another screen or a closed tab, until they save it, discard it or sign out. It may also go if their session ends and the page is then reloaded, as may what's typed in any other form.

### People and dialogs
- Names may repeat, so a contest's mentor sees each editor's email address with their name, in the list of cuts and on the screen where they write a note.
- The People screen says who is disabled, to mentors as well as admins.
- Escape, or a click outside a dialog, asks before it discards what's been entered there. Cancel doesn't ask.
