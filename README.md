# Same Footage, Different Film

An editing contest. A mentor describes shots in words, notes the second at which each reveals a clue, and sets an assignment such as "viewers suspect the driver until the final shot". Its cutting rules give the most clips from one shot, the shortest clip, and a reveal that the final shot must show. Trainees choose, order, trim, split and intercut those shots, while a simulated viewer's suspicions are charted, traced to the shots responsible and scored. A record gives them the best cut from closed contests on the same exercise to aim at. When the mentor closes the contest, the cuts are locked and ranked, and anyone can play two side by side. Editors can still watch what's in their own cutting room.

    ADMIN_EMAIL=you@example.com ADMIN_PASSWORD=a-long-password stet run --watch

Open http://127.0.0.1:8081, sign in as that admin, press **Load the sample** and open it. Then join in another browser to enter, with the code that `stet run` prints in place of mailing it. It needs Node 22.15 or later.

Anyone can join as a trainee, unless share/joining.stet says otherwise. Admins make people mentors on the People screen. Only they can disable or enable anyone, and they can demote or disable each other. The app's "How it works" screen explains the viewer and the score, and NOTES.md has the rules.

Mentors and admins are trusted. A mentor watches their contest's cuts before the close, and could enter a copy of one under a second address. An admin who enters a contest could disable a rival.

## What's proved
`stet prove` shows these for every input, taking Stet's store and sign-in on trust. They say nothing of a call that panics, or of what the page sends and draws.

A *brief* is a contest's story, shots and assignment. *Work* is what an editor has saved in the cutting room, whether or not they hand it in. *The line* is how many points it takes to be suspected.

The film and its score:
- Running time is the sum of the kept seconds. The film shows just those, once each and in order.
- The final shot is the last clip, with any clips of the same shot directly before it.
- A split alone changes no running time, suspicion or score.
- The viewer learns a clue exactly when its second survives the trim, and at the moment that it's shown. In a cut that can be handed in, no clue counts twice.
- A clue fades evenly, and a character's suspicion is what's left of their clues, or zero. Nobody has any without a clue against them that has been seen and hasn't yet faded.
- In each second, the suspect is whoever has reached the line and is ahead of everyone else. The figures for the line and for each kind of clue are only tested.
- Each goal is judged in the seconds that "How it works" says, and earns the share in which it was met. The score is the average, rounded down, and is 100 only if every goal is met throughout.
- A shot is only named as helping or hurting if the viewer saw a clue in it. To help someone be overlooked, it needs an alibi that matters: one that still has points in a judged second when they'd reach the line without their alibis. To hurt their being suspected, it needs such an alibi, or a clue against someone else. Which of those shots are named is only tested.

The contest, for every change to the data, including any that's added later:
- Only a mentor sets a contest, and only its own mentor changes it or writes its notes.
- A saved brief's clues, goals and reveal refer only to characters, shots and seconds that it has.
- No brief changes once its contest is open, no cut changes once it's closed, and it never reopens.
- Only its editor changes a cut or their work, and only until the close. A mentor can't enter their own contest.
- Saved work and cuts that are handed in use only the contest's footage. Neither shows a second twice, or has more clips from a shot than the brief allows.
- A cut that's handed in is within the running time, and has the viewer's score. Each of its clips is long enough or is a whole shot, and its final shot shows the reveal, if there is one.

The contest, for the code that there is today:
- The list of contests has every open or closed one and the user's own drafts, and nothing else.
- A hand-in that's accepted saves the cut that was sent, and a mentor can close their open contest. That other valid changes are accepted is only tested.
- An edit that's accepted is made to the editor's saved work. Even from a tab that's out of date, it only drops, trims or splits a clip that's still as that tab showed it. Making an edit twice in a row is the same as making it once. That it has the effect that was meant, and keeps the other clips in order, is only tested.
- "Add more" offers only unused seconds of a shot, and finds some if there are any. That they're the longest run, and the earliest of those, is only tested.
- The mentor always gets the results, and everyone does after the close. They have every cut once, as it was saved, and best first. Equal scores share a place, and are in the order that they were last handed in. That each has the right editor's name beside it is only tested.
- A record is the score, title and editor of a saved cut in another contest on the same exercise, which has closed. That's a brief which differs only in its title and premise, though a part that's typed in again may count as a difference.
- Of such cuts, the record is the best, and then the earliest. A draft or an open contest has one whenever there's such a cut, and a closed one never does. Everyone who may see a contest gets the same record.
- If a note is accepted, its new words are saved for the editor whom the mentor chose, with the cut that the mentor's page names. Saving the same words again changes nothing. That the page names the cut on which the typing began, and labels the note by it, is only tested.

Accounts, for every route, including any that's added later:
- Nobody but an admin disables or enables an account, or deletes one that's disabled. That an admin can, that a disabled person is kept out, and that only an admin can make someone a mentor or an admin, are only tested.

What's private:
- Until the close, a cut can be read only by its editor and the contest's mentor. Work can be read only by its editor, and a note only by its editor and that mentor.
- No reply or refusal about contests depends on a cut, work, a note or a draft that its caller may not see. Nor can that caller get one copied elsewhere. So a record tells a rival nothing of a cut in an open contest. Everyone may know how many cuts a contest has, but not whose they are until the close.
- Saving work, a cut or a note changes no other kind of data.
- A contest's list of email addresses goes only to its own mentor, while they're a mentor or an admin. It has one for each cut, and it's that editor's own. That's proved of the function that makes the list. The one line that calls it is only tested, and so is that no other reply about contests has an address.

The proofs of privacy leave out the calls for accounts, how long a reply takes, and the updates that are sent to open pages. Nor do they show that other changes, such as closing a contest, never publish a secret that their own caller may see. src/privacy.stet lists the calls that they cover, and a test fails if one about contests is added without a proof.

## What's checked as it runs
- When a new version first starts, it checks every saved brief and all saved work, and scores every saved cut again. It won't start if a score differs. slow/new_viewer.py tests that it refuses, with two real builds. The gate doesn't run that.
- Only a mentor can set someone else's name. That's checked at every save.

## What's only tested
- The figures for the line and the clues, the shots that are named for each goal, and the turns. The whole viewer and the scoring are compared with a plain model on drawn briefs, and with answers that were worked out by hand.
- That a closed contest's charts and marks stay the same from one version to the next. share/archive.txt records one contest's. slow/old_data.py opens data that was saved before there were cutting rules or records, with two real builds. The gate doesn't run that.
- That the whole server keeps those secrets, and email addresses. Scenes are played with and without each, and outsiders' replies to the reads and writes are compared. One scene checks that a rival's open page is sent nothing when a hidden cut changes.
- That contradictory goals and repeated names are refused, and when a draft is ready to open. Whether any cut could keep its rules and running time is compared with a search through the cuts of small briefs.
- That the toolbar cuts only a title short, and moves no clip during a trim. That's measured in Chromium, at widths from 320 to 1400 pixels.
- That a swipe up or down changes no clip, that each clip's controls fit in its card, and that no drag or news moves a held slider. Those are measured in Chromium too, with its emulated touch screen and not a real phone. A scene can't have a finger stop a list that's still gliding, or show a scrollbar, so those two were only tried by hand.
- Which cut a note is about. Drawn runs of typing, saving, reloading and handing in are compared with a plain model.
- The rest of accounts, everything on the page, and what happens in races, lost replies, crashes and restarts.

Run the tests with `stet test`. Some need Chromium, and `--scripts` also opens the built server in it.

## The code
- share/ has the footage, the edits, the cutting rules, the viewer and the scoring. The page runs them as someone edits, and the server runs them to score.
- src/ is the server. Start with state.stet, for the data and its rules, and access.stet, for who may see and do what.
- site/ is the page, which starts in site/src/app.stet.

The page uses Stet's look, sortable list, range slider, data table, undo, drafts, shortcuts, dialogs, menus, tabs, toasts and tooltips. It leaves out extra/panes, since on a phone the cutting room has to show one pane at a time, where those would scroll sideways. After the close, its clips are a plain list, since they can't be moved or trimmed. Stet has no chart here, so that's drawn in SVG.

## Putting it online
Stet's pages are experimental.

For a hosting service, run `stet release --verify --target x86_64-linux-gnu` and then `stet deploy docker`, which adds a Dockerfile and out/backup. Ship everything in out/, and give it these settings. `stet doc DEPLOY BACKUPS` has the rest.
- HOST=0.0.0.0 serves other machines, and PORT is 8080 by default. HOSTS lists the names that people call it by, separated by commas, such as notes.example.com or a router's nas.lan or nas.fritz.box. The server refuses any other, apart from an address or a local name such as localhost.
- STET_BEHIND_PROXY=https says that a proxy in front of it handles TLS. With no proxy, as on a local network, set it to `none`. Passwords and cookies then travel unencrypted.
- DATA is the folder that it saves in, which has to be on a disk that lasts. After the first start, set DATA_THERE=1, so that it won't start empty if that disk is missing. Back it up with `out/backup --from FOLDER --to NEW_FOLDER`, and never with cp.
- ADMIN_EMAIL and ADMIN_PASSWORD add an admin. Use an address that's yours, since its mail can reset the password. If no admin can sign in, a new address adds another.
- SMTP is the mail relay's HOST:PORT, and SMTP_LOGIN is user:password@HOST if it needs a login. MAIL_FROM is the sender's address, and SITE_URL is where a mail's links lead.
