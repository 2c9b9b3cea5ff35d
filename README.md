# Same Footage, Different Film

This is a web app for teaching film editing by contest. A mentor describes some shots in words, and notes the second at which each reveals a clue. They set an assignment, such as "viewers suspect the driver until the final shot". Trainees then choose, order, trim and split those shots, while the app charts a simulated viewer's suspicions, names the shots responsible and scores the cut. When the mentor closes the contest, the cuts are locked and ranked, and anyone can play two side by side.

## Running a contest
You need Stet, and Node 22.15 or later. Start the server from this folder:

    ADMIN_EMAIL=you@example.com ADMIN_PASSWORD=a-long-password stet run --watch

1. Open http://127.0.0.1:8081, and sign in with that address and password. You're an admin, so you can be the mentor.
2. Press **Load the sample**, then **Open contest**, and then **Open it**.
3. Open the same address in another browser or a private window, to be a trainee. Press **Create an account**, fill in any email address and name, choose a password, and press **Join**. The server prints a code in place of mailing it. Enter that, and press **Join** again.
4. Open **The Harrow Sapphire**, and press **Start cutting**. Press **Use** on The garage, Dinner, The phone call, Footprints and The morning train, in that order. This is the plain cut. The toolbar shows that it runs for **52 s** and scores **84**.
5. Press **Hand in**, give your film a title, and press **Hand it in**.
6. In the mentor's browser, press **Close contest**, and then **Close it**.
7. In either browser, open **Results**. Your film is in place 1, with 52 s and 84. Click its title to play it.

The sample can be cut for 100. The app's "How it works" screen explains the viewer and the score, and NOTES.md has the rest of the rules.

Anyone can join as a trainee, unless share/joining.stet says otherwise. Admins make people mentors on the People screen. Only they can disable or enable anyone, and they can demote or disable each other.

## The words that it uses
- A *brief* is a contest's story, shots and assignment. Two briefs are the same *exercise* if only their titles and premises differ.
- A *clip* is the part of a shot that's kept, and a *cut* is a list of clips. The *final shot* is the last clip, with any clips of the same shot directly before it.
- The *cutting rules* give the most clips from one shot, the shortest clip, and the *reveal*, which is a clue that the final shot must show.
- *Work* is what an editor has saved in the cutting room. It only takes part in the contest, and counts in its results, once it's handed in.
- *The line* is how many points it takes to be suspected.
- The *record* is the best cut from closed contests on the same exercise, for editors to aim at.

## Its limits
- Mentors and admins are trusted. A mentor watches their contest's cuts before the close, and could enter a copy of one under a second address. An admin who enters a contest could disable a rival.
- A trainee can enter twice, from a second address, and even under a rival's name.
- A closed contest's cuts are public, so they can be copied into an open contest on the same exercise.
- Nobody can take down a film's title, even if it's abusive and has become the record.
- A contest can open in which every cut scores 0, since nothing checks that its goals can be met.
- A name that's written right to left garbles a cut's credits.

## What's proved, and what's only tested
`stet prove` shows that each sentence in the lists below holds for every input. It takes Stet's store and sign-in on trust, and says nothing of a call that panics, or of what the page sends and draws. `stet test` runs the tests. Some of those need Chromium, and `--scripts` also opens the built server in it.

### The viewer and the score
These are proved:
- A cut's running time is the sum of its kept seconds, and it shows just those, once each and in order.
- The final shot is as it's defined above.
- A split alone changes no running time, suspicion or score.
- The viewer learns a clue exactly when its second survives the trim, and at the moment that it's shown. In a cut that can be handed in, no clue counts twice.
- A clue fades evenly, and a character's suspicion is what's left of their clues, or zero. Nobody has any without a clue against them that has been seen and hasn't yet faded.
- In each second, the suspect is whoever has reached the line and is ahead of everyone else.
- Each goal earns the share of its seconds in which it was met, and those are the seconds that "How it works" says.
- The score is the goals' average, rounded down. It's 100 only if every goal is met throughout.
- A shot is only named as helping or hurting if the viewer saw a clue in it.
- A shot only helps someone be overlooked by an alibi that matters. That's one which still has points in a judged second when they'd reach the line without their alibis.
- A shot only hurts someone's being suspected by such an alibi, or by a clue against someone else.

The points for the line and for each kind of clue are only tested. So are which shots end up being named, and the list of the viewer's turns. The tests compare the whole viewer and the scoring with a plain model on drawn briefs, and with answers that were worked out by hand.

### Contests and cuts
These are proved of every change to the data, including any that's added later:
- Only a mentor sets a contest, and only its own mentor changes it or writes its notes.
- A saved brief's clues, goals and reveal refer only to characters, shots and seconds that it has.
- No brief changes once its contest is open. No cut changes once it's closed, and it never reopens.
- Only its editor changes a cut or their work, and only until the close. A mentor can't enter their own contest.
- Work and cuts use only the contest's footage. They show no second twice, and have no more clips from a shot than the brief allows.
- A cut that's handed in is within the running time, and has the viewer's score. Each of its clips is long enough or is a whole shot, and its final shot shows the reveal, if there is one.

These are proved of the code that there is today:
- The list of contests has every open or closed one and the user's own drafts, and nothing else.
- A hand-in that's accepted saves the cut that was sent, and a mentor can close their open contest.
- The mentor always gets the results, and everyone does after the close.
- The results have every cut once, as it was saved, and best first. Equal scores share a place, and are in the order that they were last handed in.

It's only tested that other valid changes are accepted, and that each result has the right editor's name beside it. It's also only tested that contradictory goals and repeated names are refused, and when a draft is ready to open. Whether any cut could keep a draft's rules is compared with a search through the cuts of small briefs.

### Editing
These are proved:
- An edit that's accepted is made to the editor's saved work.
- An edit only drops, trims or splits a clip that's still as its tab showed it, even if that tab is out of date.
- Making an edit twice in a row is the same as making it once.
- "Add more" offers only unused seconds of a shot, and finds some if there are any.

It's only tested that an edit has the effect that was meant and keeps the other clips in order, and that "Add more" picks the longest run, and the earliest of those.

### The record and notes
These are proved:
- A record is the score, title and editor of a saved cut in a closed contest on the same exercise. Of such cuts it's the best, and then the earliest.
- A draft or an open contest has a record whenever there's such a cut, and a closed one never does.
- Everyone who may see a contest gets the same record.
- A note that's accepted is saved for the editor whom the mentor chose, with its new words and the cut that the mentor's page names. Saving the same words again changes nothing.

It's only tested that the page names the cut on which the typing began, and labels the note by it. Drawn runs of typing, saving, reloading and handing in are compared with a plain model.

### Privacy and accounts
These are proved:
- Until the close, a cut can be read only by its editor and the contest's mentor. Work can be read only by its editor, and a note only by its editor and that mentor.
- No reply or refusal about contests depends on a cut, work, a note or a draft that its caller may not see, and that caller can't get one copied elsewhere. Everyone may know how many cuts a contest has, but not whose they are until the close.
- Saving work, a cut or a note changes no other kind of data.
- The function that lists a contest's email addresses gives them only to its own mentor, while they're a mentor or an admin. There's one for each cut, and it's that editor's own.
- Nobody but an admin disables or enables an account, or deletes one that's disabled. That holds for any route that's added later too.

The proofs of privacy leave out the calls for accounts, how long a reply takes, and the updates that are sent to open pages. Nor do they show that other changes, such as closing a contest, never publish a secret that their own caller may see. src/privacy.stet lists the calls that they cover, and a test fails if one about contests is added without a proof.

It's only tested that the whole server keeps those secrets, and that no other reply about contests has an email address. Scenes are played with and without each secret, and outsiders' replies are compared. One scene checks that a rival's open page is sent nothing when a hidden cut changes.

The one line that calls for the list of addresses is only tested, and so is the rest of accounts. That includes that an admin can disable someone, that a disabled person is kept out, and that only an admin can give out roles. That only a mentor can set someone else's name isn't proved, but is checked at every save.

### The page, failures and new versions
Everything on the page is only tested, and so is what happens in races, lost replies, crashes and restarts.

The layout is measured in Chromium, at widths from 320 to 1400 pixels. Those tests check that the toolbar cuts only a title short, that each clip's controls fit in its card, that no trim or news moves a held slider, and that a swipe up or down changes no clip. They use an emulated touch screen, and not a real phone. Stopping a list that's still gliding, and windows that show a scrollbar, were only tried by hand.

When a new version first starts, it checks every saved brief and all saved work, and scores every saved cut again. If a score differs, it refuses to start, names the cut in its log and leaves the data as it was. It's only tested that a closed contest's charts and marks stay the same too, by the one contest in share/archive.txt.

Two slow scripts each use two real builds, and `stet test` doesn't run them. slow/new_viewer.py tests that refusal to start, and slow/old_data.py opens data that was saved before there were cutting rules or records.

## The code
- share/ has the footage, the edits, the cutting rules, the viewer and the scoring. The page runs them as someone edits, and the server runs them to score.
- src/ is the server. Start with state.stet, for the data and its rules, and access.stet, for who may see and do what. The scenes, which test the page against the server, are here too, in files that are named for what they test.
- site/ is the page, which starts in site/src/app.stet. For the cutting room, start with cutting_screen.stet.

The page uses Stet's look, sortable list, range slider, data table, undo, drafts, shortcuts, dialogs, menus, tabs, toasts and tooltips. It leaves out extra/panes, since on a phone the cutting room has to show one pane at a time, where those would scroll sideways. After the close, its clips are a plain list, since they can't be moved or trimmed. Stet has no chart here, so that's drawn in SVG.

## Putting it online
Stet's pages are experimental.

For a hosting service, run `stet release --verify --target x86_64-linux-gnu` and then `stet deploy docker`, which adds a Dockerfile and out/backup. Ship everything in out/, and give it these settings. `stet doc DEPLOY BACKUPS` has the rest.
- HOST=0.0.0.0 serves other machines, and PORT is 8080 by default. HOSTS lists the names that people call it by, separated by commas, such as notes.example.com or a router's nas.lan or nas.fritz.box. The server refuses any other, apart from an address or a local name such as localhost.
- STET_BEHIND_PROXY=https says that a proxy in front of it handles TLS. With no proxy, as on a local network, set it to `none`. Passwords and cookies then travel unencrypted.
- DATA is the folder that it saves in, which has to be on a disk that lasts. After the first start, set DATA_THERE=1, so that it won't start empty if that disk is missing. Back it up with `out/backup --from FOLDER --to NEW_FOLDER`, and never with cp.
- ADMIN_EMAIL and ADMIN_PASSWORD add an admin. Use an address that's yours, since its mail can reset the password. If no admin can sign in, a new address adds another.
- SMTP is the mail relay's HOST:PORT, and SMTP_LOGIN is user:password@HOST if it needs a login. MAIL_FROM is the sender's address, and SITE_URL is where a mail's links lead.
