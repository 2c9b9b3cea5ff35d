# Same Footage, Different Film

An editing contest. A mentor describes shots in words, notes the second at which each reveals a clue, and sets an assignment such as "viewers suspect the driver until the final shot". Trainees choose, order and trim those shots, while a simulated viewer's suspicions are charted, traced to the shots responsible and scored. When the mentor closes the contest, the cuts are locked and ranked, and anyone can play two side by side.

    ADMIN_EMAIL=you@example.com ADMIN_PASSWORD=a-long-password stet run --watch

Open http://127.0.0.1:8081, sign in as that admin, press **Load the sample** and open it. Then join in another browser to enter, with the code that `stet run` prints in place of mailing it. It needs Node 22.15 or later.

Anyone can join as a trainee, unless share/joining.stet says otherwise. Admins make people mentors on the People screen, and can demote or disable each other. The app's "How it works" screen explains the viewer and the score, and NOTES.md has the rules.

## What's proved
`stet prove` shows these for every input, taking Stet's store and sign-in on trust.

- The viewer learns a clue exactly when its second survives the trim, and at the moment that it's shown.
- Running time is the sum of the kept seconds, and the film that's screened is that long.
- Nobody has any suspicion without a clue against them that has been seen and hasn't yet faded.
- No mutation changes a brief once its contest is open, changes a cut once it's closed, or reopens it.
- Only its editor changes a cut, a mentor can't enter their own contest, and only a contest's mentor changes it or writes its notes.
- Every cut that's saved as handed in uses each shot at most once, is within the running time, and has the score that the scoring code gives it. That this code judges each goal rightly is only tested.
- Queries can only look inside cuts, work in progress and notes through three functions. Those give a cut only to its editor and the contest's mentor until the close, work in progress only to its editor, and a note only to its editor and that mentor.

## What's only tested
- How fast clues fade, each goal's marks, the shots that are named as responsible, and the ranking. These are compared with answers that were worked out by hand.
- That no reply gives a secret away indirectly. Scenes are played with and without a rival's cut, work, note or draft, and outsiders' replies are compared. A few writes, such as saving a shot, aren't reached by that comparison.
- That a brief's clues and goals agree with its cast and shots, which is also checked at every save.
- Everything on the page, and what happens in races, lost replies, crashes and restarts.

Run the tests with `stet test`. Some need Chromium, and `--scripts` also opens the built server in it.

## The code
- share/ has the footage, the viewer and the scoring. The page runs them as someone edits, and the server runs them to score.
- src/ is the server. Start with state.stet, for the data and its rules, and access.stet, for who may see and do what.
- site/ is the page, which starts in site/src/app.stet.

The page uses Stet's look, sortable list, range slider, data table, undo, shortcuts, dialogs, menus, tabs, toasts and tooltips. It leaves out extra/panes, since on a phone the cutting room has to show one pane at a time, where those would scroll sideways. Stet has no chart here, so that's drawn in SVG.

## Putting it online
Stet's pages are experimental.

For a hosting service, run `stet release --verify --target x86_64-linux-gnu` and then `stet deploy docker`, which adds a Dockerfile and out/backup. Ship everything in out/, and give it these settings. `stet doc DEPLOY BACKUPS` has the rest.
- HOST=0.0.0.0 serves other machines, and PORT is 8080 by default. HOSTS lists the names that people call it by, separated by commas, such as notes.example.com or a router's nas.lan or nas.fritz.box. The server refuses any other, apart from an address or a local name such as localhost.
- STET_BEHIND_PROXY=https says that a proxy in front of it handles TLS. With no proxy, as on a local network, set it to `none`. Passwords and cookies then travel unencrypted.
- DATA is the folder that it saves in, which has to be on a disk that lasts. After the first start, set DATA_THERE=1, so that it won't start empty if that disk is missing. Back it up with `out/backup --from FOLDER --to NEW_FOLDER`, and never with cp.
- ADMIN_EMAIL and ADMIN_PASSWORD add an admin. Use an address that's yours, since its mail can reset the password. If no admin can sign in, a new address adds another.
- SMTP is the mail relay's HOST:PORT, and SMTP_LOGIN is user:password@HOST if it needs a login. MAIL_FROM is the sender's address, and SITE_URL is where a mail's links lead.
