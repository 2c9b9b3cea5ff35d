# Notes

## Open questions
The brief is silent on these. Each line says what the app does until the owner decides otherwise.

- **May a mentor delete the invitation of someone whom an admin has disabled?** No, only an admin may. Deleting it frees the address, so the mentor could invite them again, which would enable them in all but name. Mentors delete any other trainee's unaccepted invitation.

## Rules that always hold
Who may see and do what:

| Who | May see | May do |
|-|-|-|
| A visitor | Nothing | Join as a trainee, and sign in |
| A trainee | Open and closed contests, how many cuts each has, their own work, and every cut in a closed contest | Work on one cut for each open contest, hand it in, replace it and withdraw it |
| A mentor | Also their own drafts, the cuts handed in to their own contests, and people's email addresses | Also set, open and close their own contests, write notes on those cuts, copy any brief that they can see into a new draft, invite trainees, and delete their unaccepted invitations |
| An admin | What a mentor may | Also give out roles, and disable or enable anyone else |

The film:
1. A viewer learns a clue if the second that reveals it survives the trim, and not otherwise.
2. A cut's running time is exactly the sum of its kept seconds.
3. Nobody comes under suspicion without a clue that the viewer has already seen.
4. A cut that's handed in uses only the contest's footage, and is within its running time.
5. A cut's score is the one that the simulated viewer gives it. Nobody can choose a score. That stays true from one version of the app to the next, so a saved score always agrees with the marks beside it.

The contest:

6. No rival sees my cut or its score until the mentor closes the contest.
7. Once a contest is closed, no cut in it is added, changed or removed, and it never reopens.
8. Only I can change my cut, and a mentor can't enter their own contest.
9. Everyone gets the same footage and assignment: neither changes once the contest is open.
10. Only a mentor can set a contest, and only its own mentor can change, open or close it.
11. Work that I haven't handed in is seen by nobody else, ever, and can't change after the close.
12. Only the contest's mentor can write a note on my cut, and only the two of us can read it.
13. A contest's screens give my email address only to its own mentor, and only while they're a mentor or an admin.
14. Nobody but an admin can disable or enable my account.

## Other rules
- A contest's mentor may watch the cuts that have been handed in before the close. Nobody else may, not even an admin.
- Only its own mentor closes a contest, so one whose mentor has left stays open. A mentor who is made a trainee still runs the contests that they set.
- Names may repeat. A contest's mentor sees each editor's email address with their name, in the list of cuts and on the screen where they write a note, before and after the close.
- The running time has a minimum as well as a maximum, and the mentor sets both.
- A cut has each shot at most once, as one unbroken run of whole seconds.
- A shot's seconds are numbered from 1, and a trim keeps both its first and its last second.
- Work in the cutting room is saved as it's done, and may be any length. Only a cut that's handed in takes part.
- After the close, an editor who has clips saved keeps their cutting room, where they can play that work but not edit it or hand it in. It says whether the work is the cut that they handed in, differs from it, or was never handed in. A cut that was withdrawn counts as never handed in. The work adds nothing to the results, the count of cuts or the figures for the footage's use.
- Edits that can't reach the server for 30 seconds are taken back, each with a notice.
- Undo and Redo only take back or repeat what was done in that tab. Their steps end when the cut changes in any other way, as on another device.
- A contest has no deadline. It's open until its mentor closes it.
- Equal scores share a place, and are listed in the order that they were last handed in.
- "Until the final shot" is a share of the seconds before that shot, however few.
- A film of one shot earns nothing for a goal about what comes before the final shot.
- What's left of a clue is rounded toward zero to whole points, and each goal's percentage is rounded down before they're averaged.
- A shot is named for a goal only if one of its clues still has points in a second that's judged. Where someone should be suspected, clues against them help in the seconds that they are. In the others, their alibis hurt, and so do clues against anyone who has reached the line with at least as many points. Where someone should be overlooked, their alibis help in the seconds that they are, and clues against them hurt in the others. A planted clue's shot helps.
- An alibi only helps or hurts in a judged second in which what's left of the clues against its character, alibis aside, adds up to the line or more. That goes for closed contests too.
- A draft can open once it has two characters, two shots, enough footage for the shortest running time, a goal, and a clue against anyone whom a goal needs one for. Nothing checks that full marks are possible, so its mentor can try it in the cutting room, where their cut isn't saved.
- Goals that plainly contradict each other are refused, and so are two characters or two shots with the same name.
- A brief has up to 6 characters, 30 shots of up to 30 seconds and 5 clues each, and 5 goals. A running time is from 2 to 300 seconds, and a clue fades in 5 to 120.
- Only a draft can be deleted.
- The People screen says who is disabled, to mentors as well as admins.
- Escape, or a click outside a dialog, asks before it discards what's been entered there. Cancel doesn't ask.
- A new version whose viewer would give any saved cut another score refuses to start. Its log names the cut, and the data is left as it was.
- A mentor can write or change a note before or after the close. It's about the cut that was on their screen when they began typing. It stays if that cut is replaced or withdrawn, and then says that it's about an earlier one. It can't be changed while its editor has no cut in.
