# Cold Read

A walkthrough log for draft installation guides. Testers follow a guide one step at a time, and log how each went. Its writer watches from a control room, where each step is a signal lamp that turns green only when a fresh reader gets through its current wording unaided. SPEC.md is the brief, and NOTES.md has the rules.

    stet run --watch    # serves it at http://127.0.0.1:8081, and prints any mail (needs Node 22.15)
    stet test           # checks the code and runs its tests
    stet prove          # proves the claims

Create an account with the code that's printed, and press **Load a sample guide**. To try the other side, open the link on its Testers screen in a private window, and create a second account.

- **A writer** adds steps or pastes a Markdown draft, sends out the link, and rewrites what trips people up. They can hold fresh readers before a step until it's mended, and wave on someone who is stopped. The Summary says what has passed, and who to ask next.
- **Update from a draft,** on the Steps screen, takes the whole revised draft, and previews what it would cost in lamps and fresh readers before it's applied. Sections are paired with steps in three rounds: by the same title and instructions, then by the same title in any case and with any numbers, and then by the same instructions. In each round the unpaired sections go in order, and each takes the earliest unpaired step that fits. **It guesses no further.** So if you've changed both a step's title and its instructions, pair it yourself in the preview, or it's taken out and its readers count as fresh for the new one.
- **Split,** beside Rewrite on a step's screen, cuts a step in two at a line that the writer picks. The first part is the step's next version, and the second is a new step straight after it. **Nobody who had seen the step is a fresh reader of either part,** whatever the second is called.
- **A step that's added again** under a title that it has had is still known to those who saw it, so they can't turn it green. That goes by the title alone: **a step that's added under a new title is new to everyone,** whatever its instructions, and stays so if it's later given the old title. So use Split to divide a step, and not a rewrite and a new step, by hand or in a draft.
- **A typed title keeps its number, and a pasted heading loses it.** So "## 1. Download" becomes "Download". Numbers at the start of a title, each with a full stop and a space, don't count when a new step is matched, or when an update pairs by title. An update leaves a step unchanged if the text is the same, and its title is the heading either with its number or without.
- **A tester** opens each step when they're ready for it, and sees only their own log.
- **Admins and staff** look after accounts, at /people, and can't see other people's guides. Staff invite and disable members. Admins give roles, and can demote or disable each other.

## How code is read
Code is marked with backticks or tildes. Pasting, updating, splitting, showing and copying all find it in the same way, which doesn't follow lists or quotes. So it differs from Markdown:
- **A fence that's four or more spaces deeper than the one that opened its block is part of the code.** Markdown measures from the margin, or from the list item's text.
- **A line that's indented by four or more spaces opens a block only if that block is closed before any other text that's indented by less than four.** Otherwise it's ordinary text. In Markdown such a fence always opens a block if it lines up with a list item's text, and never does outside a list.
- **A tab always counts as four spaces.** In Markdown it goes to the next multiple of four.
- Only fences make a block. Text that's just indented isn't code, and nor is a block that's quoted with ">".
- A block ends only at its closing fence, and not with its list item. A draft that leaves one open is refused.

As in Markdown, a block's lines are shown and copied without the indent of its opening fence. If that ends partway through a tab, the rest of the tab becomes spaces. The saved words keep every space.

## What's proved
The proofs are about the server, and about calls that return. They take Stet's store and sign-in on trust, and say nothing of the page or of timing. Two limits apply to all that follows:
- **Reading Markdown is only tested.** That's where a draft's steps begin and end, what title a heading gives, and which lines are code. The proofs start from the steps and titles that were found.
- **Who "already knew" a step goes by titles and splits, and never by its instructions.** It's those who, by the time it was added, had seen a step that has had its title, or the step that it was split from.

**For every change that the server can save** (src/rules.stet), including any that's added later:
- Only its writer changes a guide, its steps or its wordings.
- No entry, note or wording is ever changed or removed. A step never goes back to an earlier version, and one that's taken out never comes back.
- The record of which version someone first opened is never changed or removed. The record of who already knew a step is made as it's added, and never changes either.
- People join as themselves, and never as testers of their own guide. Only the writer removes them or brings them back, and nobody renames them.
- Someone opens a step or its rewrite only if they're past every step before it, and only in its current wording. They don't first open one that's held.
- A tester gets past a step only by an entry that doesn't say that it stopped them, or by the writer's wave. Someone who was past it stays so once they've logged its rewrite.
- A removed tester opens and logs nothing, and nothing is joined, opened or logged in a closed guide.
- An entry is in its author's name, and is about the version that they last opened. It's marked as a first sight exactly when it's their first on that step, they opened no earlier version, and they didn't already know the step.
- Once a tester has 20 entries on a step, each further one has to move them, so they can't repeat a stop.

Loading the sample is the one exception. Its made-up testers don't join by themselves, and their history isn't held to the last five rules.

**Of all the saved rows,** the sample's too (src/validity.stet): nobody has two of a guide's steps open at once, nobody has opened a version that isn't written, and each entry is about a version between the first and the last that its author opened. Rows that an earlier release saved are checked for this at the start, and the server doesn't start if they fail.

**Of lamps and fresh readers:**
- Every lamp on the writer's board and first screen has the color that NOTES.md gives it, going by all of that step's entries. So on the board, it's green only if someone got through the current wording unaided, and had neither opened an earlier version nor already known the step.
- A step's unspoiled are exactly the testers who haven't been removed, didn't already know it, and have neither opened an earlier wording nor logged this one.
- For a step that isn't green, "Who to ask next" offers someone exactly when their next unaided pass would turn it green, if nothing else happens first (src/promises.stet).
- A new step isn't fresh to anyone who had seen a step that has had its title. It's proved of `drafting.add_steps`, through which every step is added today. Which titles count as the same, such as a typed and a pasted "1. Download", is only tested.
- A rewrite changes no other lamp. New words are saved as they were sent, and leave that lamp dark. The same words change nothing, even with other spaces at either end, such as the first line's indent.

**Of an update from a draft:**
- Only the guide's writer can preview or apply one.
- The preview lists each step as paired with one section or as taken out, never both. It gives the true lamp of one that's taken out.
- Apply works out the preview again, and is only accepted if that has no refusal and has the same hashes as the one on the writer's screen.
- The guide then has a step for each section that isn't left out, in order, and no others. A rewritten step has the section's words at its next version, and keeps its hold. A new one has them at version 1. The guide's title, briefing and log don't change.
- **A step that's shown as unchanged keeps its version, hold, words, lamp and fresh readers.**
- Only tested: that the hashes cover all that was shown, the pairing, whether words count as changed, and the rest of what a preview says.

**Of a split:**
- Only the guide's writer can make one. The step has to be in the guide, at the version that their screen showed, and the guide has to have under 100 steps.
- **It loses no word.** The first part is just how the instructions began, the second is just how they ended, and only white space was between them.
- The first part keeps the step's title and place, at its next version. The second comes straight after it, at version 1 and with the title that was sent. Both have the step's hold and a dark lamp, and nobody who had seen the step is fresh for either.
- Every other step keeps its version, hold, words, lamp and fresh readers, and the log doesn't change.
- Only tested: which lines a cut can be at, that it's made at the one that was picked, which white space it drops, and that a good split is accepted. That a refused one saves nothing is the store's doing.

**Of testing and the log:**
- Joining takes the guide's current link. Opening a step, logging an entry and waving someone on are accepted exactly when NOTES.md allows them. An entry has the outcome and the note that were sent.
- A tester is sent their open step in the version that their entry will be about.
- Each line of a log is a saved entry, with its author's name and note, and the words that they read. A tester's log has only their own.
- The writer is sent no more entries than they asked for, in the log or on any one wording. That a log leaves out no others is only tested.

**Of what each person is told** (src/privacy.stet):
- A tester's screens are told nothing of anyone else's note, or of the words of a step that they haven't opened, even by a refusal. Nor are they told of a wording from before the first that they opened, or after the last.
- A stranger who asks for any of a guide's screens, or a tester for the writer's, is refused just as if there were no such guide.
- Both cover the queries that the file lists. Today that's all that are about guides, apart from a writer's list of their own.

**Of every query and mutation,** including any that's added later: a wording or a note is only read for its guide's writer, or for a tester who hasn't been removed. Only src/access.stet can read either, and code that asks it for one without making that check doesn't pass `stet prove`.

**Of creating an account:** a sign-up only starts or finishes once its address has passed the test of JOIN_DOMAINS. Which addresses pass, and that the rest are sent no mail, is only tested.

## What's checked at run time
Only staff can set someone else's name. That's checked on every change.

## What's only tested
Everything else. That includes all of the page, accounts, how a draft is split into steps, when an update is refused, when a new step's title is refused, that adding or splitting a step spoils nobody else, who is listed as having passed a step or as never having opened it, the ranking of trouble spots, where a tester is shown to be, which rewrites they're offered, and that the writer's other changes are accepted and do what was asked. It also includes that a mutation's reply gives nothing away, and that a tester can't tell how another got on.
- src/model.tests plays random sessions beside a plain model of the spec. The model decides which moves are allowed, and what the board, the log and each tester's screen show after each. It also decides what an update's preview has to say.
- src/access.tests tries the routes as strangers. It also checks that no reply, to a query or a mutation, depends on another's entry, a later step, an earlier or a skipped wording, an unopened rewrite or a stranger's guide, nor a removed tester's on their own note.
- src/state.tests breaks each of the store's rules on purpose, since one that allowed too much would be proved too.
- Random markup has to show every word that was typed, and a draft that's pasted in or copied out has to keep its steps. Updating from a copy of random markup has to change nothing, and random drafts are paired beside a plain version of the three rounds. Random outlines have to lose no heading, apart from one with no text that's over a deeper one. Random prose and blocks of code can be cut between any two of them, and nowhere else. Random fences at every indent are pasted, split, shown and copied beside a plain model of the rules above, and indenting a whole block has to leave its code the same.
- Random titles have to spoil the same readers whether they're typed or pasted. However steps are numbered, both their own titles and their copy have to leave them unchanged.
- Random runs of arrow keys in an update's pickers have to give the preview that picking directly does, even on a slow network.
- test/largest.py gives the built server the largest guide, a tester who logs all that they can, the largest updates and splits, and drafts that are all unclosed fences. It needs Python 3.
- src/races.tests has several people act at once. Other scenes cover stale screens, lost replies, crashes and restarts, and read back the figures on each screen.

## The code
- src/records.stet and src/state.stet are the saved data, and src/access.stet says who may see what. `drafting` and `reading` make the changes, `matching` finds who already knows a new step, and `progress`, `lamps` and `trouble` work out what they mean. `outline` splits a draft and says which titles are the same, `pairing` pairs a draft with the steps, `preview` says what that would do, and `update` does it. `split` cuts a step in two. The files that src/routes.stet lists export what the page calls.
- `meaning`, `promises` and `privacy` are only for proofs, and the server never runs them.
- site/src/ is the page, which starts in app.stet. share/markup.stet finds headings and code in a text, for both the page and the server, and writes a guide out as Markdown. share/cuts.stet says where a step can be cut, and what its parts are.
- Of Stet's parts, it leaves out extra/panes, since the line wraps to fit whatever room the log leaves, and widgets/tabs, since each of a guide's screens has its own address. It has no MultiSelect for testers, since they join by a link and nobody is shown the list of accounts. An update's preview is a list and not extra/data_table, since its rows hold whole diffs and have to stay in the draft's order. Its pickers are plain selects and not widgets/combobox, since each chooses among the guide's numbered steps, with nothing to type. Split's lines are plain radio buttons and not extra/code_view, which can mark a line but has no way to pick one.

## Putting it online
Stet's pages are experimental. The server starts with no settings, but nobody can create an account until it can send mail. To try it on your own machine, SMTP=log prints the mail instead. **Set JOIN_DOMAINS,** or anyone with a mailbox can join. There's no quota, and one account filled a 512 MB server in under a minute, after which nobody could save. To have staff invite everyone instead, turn joining off in share/joining.stet.

For a hosting service, run `stet release --verify --target x86_64-linux-gnu` and then `stet deploy docker`, which adds a Dockerfile and out/backup. Ship everything in out/, and give it these settings. `stet doc DEPLOY BACKUPS` has the rest.
- HOST=0.0.0.0 serves other machines, and PORT is 8080 by default. HOSTS lists the names that people call it by, separated by commas, such as notes.example.com or a router's nas.lan or nas.fritz.box. The server refuses any other, apart from an address or a local name such as localhost.
- STET_BEHIND_PROXY=https says that a proxy in front of it handles TLS. With no proxy, as on a local network, set it to `none`. Passwords and cookies then travel unencrypted.
- DATA is the folder that it saves in, which has to be on a disk that lasts. After the first start, set DATA_THERE=1, so that it won't start empty if that disk is missing. Back it up with `out/backup --from FOLDER --to NEW_FOLDER`, and never with cp.
- ADMIN_EMAIL and ADMIN_PASSWORD add an admin. Use an address that's yours, since its mail can reset the password. If no admin can sign in, a new address adds another.
- JOIN_DOMAINS lists the email domains whose people can create their own accounts, separated by commas, such as `example.com, example.org`. Case and the spaces around each don't count, and a subdomain has to be listed itself. Staff can still invite any address. Accounts that already exist work as before, so have staff disable any stranger's.
- SMTP is the mail relay's HOST:PORT, and SMTP_LOGIN is user:password@HOST if it needs a login. MAIL_FROM is the sender's address, and SITE_URL is where a mail's links lead.
