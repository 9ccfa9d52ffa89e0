# Cold Read

A walkthrough log for draft installation guides. Testers follow a guide one step at a time, and log how each went. Its writer watches from a control room, where each step is a signal lamp that turns green only when a fresh reader gets through its current wording unaided. SPEC.md is the brief, and NOTES.md has the rules.

    stet run --watch    # serves it at http://127.0.0.1:8081, and prints any mail (needs Node 22.15)
    stet test           # checks the code and runs its tests
    stet prove          # proves the claims

Create an account with the code that's printed, and press **Load a sample guide**. To try the other side, open the link on its Testers screen in a private window, and create a second account.

- **A writer** adds steps or pastes a Markdown draft, sends out the link, and rewrites what trips people up. They can hold fresh readers before a step until it's mended, and wave on someone who is stopped. The Summary says what has passed, and who to ask next.
- **A tester** opens each step when they're ready for it, and sees only their own log.
- **Admins and staff** look after accounts, at /people, and can't see other people's guides. Staff invite and disable members. Admins give roles, and can demote or disable each other.

## What's proved
These hold for every change that the server can save (src/rules.stet). The sample's made-up testers are exempt from the last three while the sample is being loaded.
- Only its writer changes a guide, its steps or its wordings.
- No entry, note or wording is ever changed or removed, and a step never goes back to an earlier version.
- The record of which version someone first opened is never changed or removed.
- People join as themselves, and never as testers of their own guide. Only the writer removes them or brings them back.
- Someone first opens a step only if they're a tester who is past every step before it, and it isn't held.
- An entry is in its author's name, and is about the version that they last opened. It's marked as a first sight exactly when it's their first on that step, and they opened no earlier version.

These are proved of the function that decides:
- Given a step's entries, its lamp is green exactly when one is a first sight of the current wording that worked, and dark exactly when none is about that wording. Picking out a step's entries is only tested.
- A rewrite gives its step the next version, and changes no other step and no entry.
- A step's words are given only to the writer, or to someone who is on record as having opened that version, or ones on both sides of it. A note is given only to its author and the writer. The compiler checks that no other code can read either. That each query asks as the real caller is only tested.

## What's only tested
Everything else, including all of the page, who is unspoiled, the ranking of trouble spots, when a tester counts as past a step, closing a guide, and that what should be allowed is.
- src/model.tests plays random sessions beside a plain model of the spec, and compares the lamps, the unspoiled and the log.
- src/access.tests tries the routes as strangers, and checks that a tester's replies don't depend on another's entry or on a later step's words.
- Other scenes cover stale screens, races, lost replies, crashes and restarts, and read back the figures on each screen.

## The code
- src/records.stet and src/state.stet are the saved data, and src/access.stet says who may see what. `drafting` and `reading` make the changes, and `progress`, `lamps` and `trouble` work out what they mean. The files that src/routes.stet lists export what the page calls.
- site/src/ is the page, which starts in app.stet.
- Of Stet's parts, it leaves out extra/panes, since the line wraps to fit whatever room the log leaves, and widgets/tabs, since each of a guide's screens has its own address. It has no MultiSelect for testers, since they join by a link and nobody is shown the list of accounts.

## Putting it online
Stet's pages are experimental. The server starts with no settings, but nobody can create an account until it can send mail. To try it on your own machine, SMTP=log prints the mail instead. Anyone can join, unless share/joining.stet says otherwise.

For a hosting service, run `stet release --verify --target x86_64-linux-gnu` and then `stet deploy docker`, which adds a Dockerfile and out/backup. Ship everything in out/, and give it these settings. `stet doc DEPLOY BACKUPS` has the rest.
- HOST=0.0.0.0 serves other machines, and PORT is 8080 by default. HOSTS lists the names that people call it by, separated by commas, such as notes.example.com or a router's nas.lan or nas.fritz.box. The server refuses any other, apart from an address or a local name such as localhost.
- STET_BEHIND_PROXY=https says that a proxy in front of it handles TLS. With no proxy, as on a local network, set it to `none`. Passwords and cookies then travel unencrypted.
- DATA is the folder that it saves in, which has to be on a disk that lasts. After the first start, set DATA_THERE=1, so that it won't start empty if that disk is missing. Back it up with `out/backup --from FOLDER --to NEW_FOLDER`, and never with cp.
- ADMIN_EMAIL and ADMIN_PASSWORD add an admin. Use an address that's yours, since its mail can reset the password. If no admin can sign in, a new address adds another.
- SMTP is the mail relay's HOST:PORT, and SMTP_LOGIN is user:password@HOST if it needs a login. MAIL_FROM is the sender's address, and SITE_URL is where a mail's links lead.
