# Notes

## Open questions
None.

## Rules that always hold
Who may see and do what:

| Who | May see | May do |
|-|-|-|
| A visitor | Nothing | Join as a trainee, and sign in |
| A trainee | Open and closed contests, how many cuts each has, their own work, and every cut in a closed contest | Work on one cut for each open contest, hand it in, replace it and withdraw it |
| A mentor | Also their own drafts, the cuts handed in to their own contests, and people's email addresses | Also set, open and close their own contests, write notes on those cuts, copy any brief that they can see into a new draft, invite trainees, and delete their unaccepted invitations, unless they're disabled |
| An admin | What a mentor may | Also give out roles, and disable or enable anyone else |

The film:
1. A viewer learns a clue if the second that reveals it survives the trim, and not otherwise.
2. A cut's running time is exactly the sum of its kept seconds.
3. Nobody comes under suspicion without a clue that the viewer has already seen.
4. A cut that's handed in uses only the contest's footage, is within its running time, and keeps its cutting rules.
5. A cut's score is the one that the simulated viewer gives it. Nobody can choose a score. That stays true from one version of the app to the next, so a saved score always agrees with the marks beside it.
6. No cut shows a second of footage twice, or has more clips from one shot than its contest allows. That goes for work in progress too.
7. A split alone never changes the running time, any suspicion or the score.

The contest:

8. No rival sees my cut or its score until the mentor closes the contest.
9. Once a contest is closed, no cut in it is added, changed or removed, and it never reopens.
10. Only I can change my cut, and a mentor can't enter their own contest.
11. Everyone gets the same footage and assignment: neither changes once the contest is open.
12. Only a mentor can set a contest, and only its own mentor can change, open or close it.
13. Work that I haven't handed in is seen by nobody else, ever, and can't change after the close.
14. Only the contest's mentor can write a note on my cut, and only the two of us can read it.
15. A contest's screens give my email address only to its own mentor, and only while they're a mentor or an admin.
16. Nobody but an admin can disable or enable my account, or delete my invitation while I'm disabled.

The record:

17. A record is always a real cut's score, title and editor, from another contest on the same exercise.
18. A record changes no score, place or count of cuts, and never affects whether a cut can be handed in.
19. Everyone who can see a contest sees the same record, and it's never from a contest that's still open.

The cutting room, and notes:

20. Scrolling never changes my work.
21. A note only says "on your cut" if it was written about the cut that I have in now.

## Other rules
- A contest's mentor may watch the cuts that have been handed in before the close. Nobody else may, not even an admin.
- Only its own mentor closes a contest, so one whose mentor has left stays open. A mentor who is made a trainee still runs the contests that they set.
- Names may repeat. A contest's mentor sees each editor's email address with their name, in the list of cuts and on the screen where they write a note, before and after the close.
- The running time has a minimum as well as a maximum, and the mentor sets both.
- An assignment has three cutting rules: the most clips from one shot (1 to 4), the shortest clip (1 to 10 seconds), and the reveal, which is one clue or none. A new draft starts with 3, 2 and none, the sample has 3, 3 and the clue in The morning train, and a brief from before there were rules has 1, 1 and none. "Reuse footage" copies them.
- A clip is one unbroken run of a shot's whole seconds. A shot's clips may go in any order.
- Each clip is measured alone against the shortest clip, even if it carries straight on from the one before. A shot that's shorter than that may be used whole.
- The final shot is the last clip, with any clips of the same shot directly before it. That shot's earlier clips come before the final shot.
- The final shot has to show the reveal. The reveal follows its clue if that moves to another second, and neither the clue nor its shot can be removed while it's the reveal.
- A shot's seconds are numbered from 1, and a trim keeps both its first and its last second.
- Work in the cutting room is saved as it's done, and may be any length. It may also have clips that are too short, or lack the reveal. It's still charted and scored, and the room says why it can't be handed in. Only a cut that's handed in takes part.
- An editor can split a clip after any of its seconds but the last, or add more of a shot, which puts its longest unused run at the end, the earliest if tied. Neither is available once the shot has its most clips. Taking a shot out from the footage removes all its clips. Each edit is one step of Undo.
- On a touch screen, a swipe up or down from on or near a slider only scrolls, and adds no step to Undo. A finger trims by dragging sideways, or by a tap that isn't stopping a scroll. Dragging a clip's handle, beside its title, still moves the clip.
- From 320 to 1400 pixels, a clip's strip, thumbs and buttons are wholly inside its card, whatever its shot's title or length.
- A trim stops at a second that another clip has. A clue is only called "Cut out" if no clip keeps it.
- An edit names each clip by its shot and its seconds, as the tab showed them. It leaves alone a clip that has since been trimmed or split elsewhere, and a move does nothing if the clip that it was to go before has changed or gone. There's no notice, and the tab then shows the saved work.
- After the close, an editor who has clips saved keeps their cutting room, where they can play that work but not edit it or hand it in. It says whether the work is the cut that they handed in, differs from it, or isn't in the contest, which covers a cut that was withdrawn. The work adds nothing to the results, the count of cuts or the figures for the footage's use.
- Edits that can't reach the server for 30 seconds are taken back, each with a notice.
- Undo and Redo only take back or repeat what was done in that tab. Their steps end when the cut changes in any other way, as on another device.
- A contest has no deadline. It's open until its mentor closes it.
- Equal scores share a place, and are listed in the order that they were last handed in.
- A contest's record is the best cut in any closed contest on the same exercise, whoever set it. Of equal scores, it's the one that was handed in first. As in the results, renaming or replacing a cut hands it in anew.
- Contests are on the same exercise if only their titles and premises differ. A character, shot, clue or goal that's removed and typed in again may count as a different one. A sample from before the cutting rules has other rules than today's, so it's another exercise.
- A draft or an open contest shows its record as plain text, in the brief and near the score in the cutting room, and keeps it up to date. A closed contest shows none.
- In the cutting room's toolbar, only a film's title is ever cut short.
- While a thumb is held, its slider keeps its place and width on the screen. News, such as the count of cuts, a note, a record or an edit from another device, is shown once it's let go. A close locks the room at once, and that trim isn't saved.
- The figures for the footage's use count a cut once for each shot, however many clips it has of it.
- The lists of shots that helped, hurt or caused a turn name each once. The figures beside a character's suspicion are one for each clue, so they may repeat a shot.
- A clue's subtitle stays through a split, and ends at a cut to another shot.
- The chart has times along its axis. Its bands leave out a label that has no room for its first few letters, and each has the full name as a tip.
- "Until the final shot" is a share of the seconds before that shot, however few.
- A film of one shot earns nothing for a goal about what comes before the final shot.
- What's left of a clue is rounded toward zero to whole points, and each goal's percentage is rounded down before they're averaged.
- A shot is named for a goal only if one of its clues still has points in a second that's judged. Where someone should be suspected, clues against them help in the seconds that they are. In the others, their alibis hurt, and so do clues against anyone who has reached the line with at least as many points. Where someone should be overlooked, their alibis help in the seconds that they are, and clues against them hurt in the others. A planted clue's shot helps.
- An alibi only helps or hurts in a judged second in which what's left of the clues against its character, alibis aside, adds up to the line or more. That goes for closed contests too.
- A draft can open once it has two characters, two shots, some cut that keeps both the cutting rules and the running time, a goal, and a clue against anyone whom a goal needs one for. Nothing checks that full marks are possible, so its mentor can try it in the cutting room, where their cut isn't saved.
- Goals that plainly contradict each other are refused, and so are two characters or two shots with the same name.
- A brief has up to 6 characters, 30 shots of up to 30 seconds and 5 clues each, and 5 goals. A running time is from 2 to 300 seconds, and a clue fades in 5 to 120.
- Only a draft can be deleted.
- The People screen says who is disabled, to mentors as well as admins.
- Escape, or a click outside a dialog, asks before it discards what's been entered there. Cancel doesn't ask.
- A new version whose viewer would give any saved cut another score refuses to start. Its log names the cut, and the data is left as it was.
- A mentor can write or change a note before or after the close. It's about the cut that was on their screen when they began typing, for as long as that unsaved text is kept. Emptying the box, or putting it back to the saved text, starts afresh, and saving an unchanged note changes nothing. It stays if that cut is replaced or withdrawn, and then says that it's about an earlier one. It can't be changed while its editor has no cut in.
- The mentor is warned when the text in the box is about an earlier cut, and never under an empty box.
- A note's unsaved text stays on the mentor's device, through a reload, another screen or a closed tab, until they save it, discard it or sign out. It may also go if their session ends and the page is then reloaded, as may what's typed in any other form.
