# Cold Read

Cold Read shows the writer of a draft installation guide where it loses people. Testers follow the guide one step at a time, and log how each step went. The writer watches from a control room, where each step is a signal lamp. A lamp turns green only when someone who never saw an earlier version gets through the current wording unaided, so the app also keeps track of who is still a fresh reader.

SPEC.md is the brief, and NOTES.md has the rules.

## Testing a guide
Start the app with this command, which needs Node 22.15, and open http://127.0.0.1:8081.

    stet run --watch

1. **Create an account** as wren, with the address wren@example.com. No mail is sent, so copy the code from your terminal.
2. Press **New guide**, call it "Install Kestrel", and press **Start the guide**. Press **Paste a draft**, paste this, and press **Add these steps**.

   ```
   ## Download
   Get kestrel.tar.gz.

   ## Start
   Run `kestrel start`.
   ```

3. Go to **Testers**, and press **Copy link**. Open the link in a private window, create a second account as ann, and press **Join as a tester**.
4. As ann, press **Show step 1**, choose **It stopped me**, write "Where from?", and press **Log it**. Wren's **Control room** shows that note, and the first lamp is red.
5. As wren, go to **Steps**, open **Download**, and press **Rewrite**. Change the instructions to "Get kestrel.tar.gz from the releases page.", and press **Save the rewrite**. The lamp goes dark.
6. Go to **Summary** to see who can still turn it green. Ann has seen the old words, so it says "You need a new tester for step 1." Under "Who to ask next", she is still unspoiled for step 2.

If ann now reads the rewrite and logs **It worked**, the lamp only turns blue. It turns green when a third account joins and does the same.

A writer can also hold fresh readers before a step, wave on a tester who is stopped, and **Split** a step in two. **Update from a draft** takes a whole revised draft, and previews what it would cost in lamps and fresh readers. To see a busier control room, press **Load a sample guide** on the first screen.

## What's proved, and what's only tested
`stet prove` proves the claims, and `stet test` runs the tests. The proofs are about the server, and about calls that return. They take Stet's store and sign-in on trust, and say nothing of the page or of timing.

**Lamps.** It's proved that a lamp on the writer's board is green only if someone got through the current wording unaided, and had neither opened an earlier version nor already known the step. A step's unspoiled are exactly the current testers who didn't already know it, and have neither opened an earlier wording nor logged this one. A rewrite changes no other lamp. `drafting.add_steps`, which adds every step today, never makes one fresh to someone who had seen a step that has had its title. Which titles count as the same is only tested.

**The log.** It's proved of every change that only a guide's writer alters its steps, and that no entry, note or wording is ever altered or removed. A tester opens a step only once they're past all that come before it. Each entry is in its author's name, and is about the version that they last opened. The sample's made-up history is exempt from those last two rules.

**Privacy.** It's proved that a wording or a note is only read for its guide's writer, or for a tester who hasn't been removed. The queries listed in src/privacy.stet tell a tester nothing of another's note or of the words of a step that they haven't opened. A stranger who asks for one of a guide's screens is refused as if there were no such guide. That a mutation's reply gives nothing away is only tested.

**Updates and splits.** It's proved that an accepted update carries out a preview with the same hashes as the one that the writer saw. A step that it shows as unchanged keeps its version, words, lamp and fresh readers. A split loses no word, changes no other step's words or lamp, and leaves nobody who had seen the step fresh for either part. How sections are paired, whether their words count as changed, that the hashes cover all that was shown, and where a step can be cut are only tested.

**The rest is only tested,** unless it has a claim beside its code. That includes all of the page, reading Markdown, the ranking of trouble spots, which addresses JOIN_DOMAINS lets in, and that a good update or split is accepted. That only staff can set someone else's name is checked on every change. src/model.tests plays random sessions beside a plain model of the rules, src/races.tests has several people act at once, and src/readme.tests follows the example above. `stet test --scripts` also gives the built server the largest inputs, which needs Python 3.

## Limits
Sizes:
- A guide has up to 100 steps. A title has up to 120 characters, instructions 5,000, and a briefing or a note 2,000. A draft has to fit in one request, of 2 MB.
- There's no quota on what an account saves. One account filled a 512 MB server in under a minute, after which nobody could save.

Fresh readers:
- Someone has seen a step once their account has opened it here. The app can't know of a draft that they read elsewhere, or of a second account.
- Who already knows a step goes by titles and splits, and never by its instructions. So words that are merged into another step, moved under a new title, or pasted twice before anyone opens them can turn green for someone who has read them, not always with a warning. Use Split to divide a step. If an update changes both a step's title and its instructions, pair it yourself in the preview.
- A tester who is waved on while typing can open the next step with a space.

Writing:
- A previewed draft and its pairings are lost after Back or a reload.
- A rewrite that changes only the first line's indent saves nothing, and doesn't say so.
- Only headings and code are read as Markdown, and lists and quotes aren't followed. Outside a fence, an indented command loses its backticks, and Split can cut it. A heading inside an HTML comment becomes a step.

Accounts:
- A disabled writer's guide stays open, and its link still works.
- A tester whose account is disabled counts as unspoiled until the writer removes them.
- A writer knows testers only by the names that they chose, which can be the same, and isn't shown their email addresses.

## The code
- src/ is the server. `records` and `state` are the saved data, `rules` is what every change has to pass, and `access` says who may see what. The files that `routes` lists export what the page calls.
- `drafting` and `reading` make the changes, and `progress`, `lamps` and `trouble` work out what they mean. `matching` finds who already knows a new step, and `split` cuts a step in two.
- `outline` divides a draft into sections, `pairing` pairs those with the steps, `preview` says what that would do, and `update` does it.
- `meaning`, `promises` and `privacy` are only for proofs, and the server never runs them.
- share/ is for both the server and the page. `markup` finds headings and code, `titles` says which titles are the same, and `cuts` says where a step can be cut.
- site/src/ is the page, which starts in app.stet.

The page leaves out a few of Stet's parts. It has no extra/panes, since the line of lamps wraps to fit, and no widgets/tabs, since each screen has its own address. It has no MultiSelect, since testers join by a link. An update's preview isn't an extra/data_table, since its rows hold whole diffs and stay in the draft's order, and its pickers aren't comboboxes, since there's nothing to type. Split doesn't use extra/code_view, which has no way to pick a line.

## Putting it online
Stet's pages are experimental. The server starts with no settings, but nobody can create an account until it can send mail. To try it on your own machine, SMTP=log prints the mail instead. **Set JOIN_DOMAINS,** or anyone with a mailbox can join and fill the server. To have staff invite everyone instead, turn joining off in share/joining.stet.

For a hosting service, run `stet release --verify --target x86_64-linux-gnu` and then `stet deploy docker`, which adds a Dockerfile and out/backup. Ship everything in out/, and give it these settings. `stet doc DEPLOY BACKUPS` has the rest.
- HOST=0.0.0.0 serves other machines, and PORT is 8080 by default. HOSTS lists the names that people call it by, separated by commas, such as notes.example.com or a router's nas.lan or nas.fritz.box. The server refuses any other, apart from an address or a local name such as localhost.
- STET_BEHIND_PROXY=https says that a proxy in front of it handles TLS. With no proxy, as on a local network, set it to `none`. Passwords and cookies then travel unencrypted.
- DATA is the folder that it saves in, which has to be on a disk that lasts. After the first start, set DATA_THERE=1, so that it won't start empty if that disk is missing. Back it up with `out/backup --from FOLDER --to NEW_FOLDER`, and never with cp.
- ADMIN_EMAIL and ADMIN_PASSWORD add an admin. Use an address that's yours, since its mail can reset the password. If no admin can sign in, a new address adds another.
- JOIN_DOMAINS lists the email domains whose people can create their own accounts, separated by commas, such as `example.com, example.org`. Case and the spaces around each don't count, and a subdomain has to be listed itself. Staff can still invite any address. It doesn't shut out an account that already exists, so have staff disable any stranger's.
- SMTP is the mail relay's HOST:PORT, and SMTP_LOGIN is user:password@HOST if it needs a login. MAIL_FROM is the sender's address, and SITE_URL is where a mail's links lead.

Admins and staff look after accounts at /people. Staff invite and disable members. Admins give roles, and can demote or disable each other.
