# Reviews

## 2027-01-09, of ef82c41
**Tried on the built server:** a tester, a stranger and an admin on nine of the writer's calls; 60 races of four splits and a tester; a kill and a restart; out-of-range numbers; 3,500 splits of random markup and odd characters; and odd drafts, with rustdoc as a second reader of Markdown. **Tried through the page:** a half-typed note or rewrite while its step is split, moved or taken out; a removal and a restart in mid-note; double clicks; splitting twice; and an update that rewrites 100 long steps. All of that held, apart from what follows.

### Bugs, worst first
**1. An indented fence inside a block of code ends the block, so two steps become one.** Paste this draft:

`````
## Configure
```yaml
motd: |
    ```sh
    kestrel start
    ```
```
## Start
```sh
kestrel start
```
`````

- Right: two steps, "Configure" and "Start". NOTES.md says that code is marked as in Markdown, where a fence that's four spaces deeper than its block is part of the code.
- Seen: it's accepted with no warning, as the one step "Configure". A tester who opens that is shown "## Start" and its command, though SPEC.md says that testers can't see later steps. "Start" has no lamp of its own.

Split also cuts inside such a block, which its ticket rules out. Type these instructions:

`````
Save this:
```yaml
motd: |
    Run:
    ```
    kestrel start
    ```
port: 80
```
`````

- Right: the second part can begin only at the opening fence, and a tester sees one block.
- Seen: Split also offers "kestrel start" and the inner fence after it, and a split at "kestrel start" is saved. Unsplit, a tester sees the file as two blocks with a paragraph between them, and without its two inner fences.

**2. A step with a numbered title, pasted again, turns green for the tester it stopped.** Type a step titled "1. Set the port", with the instructions "Set it.". It stops Ann. Take it out, and paste "## 1. Set the port" with "Set it." under it. Ann logs "It worked".
- Right: Ann isn't unspoiled, and the lamp is blue. By rule 5 of NOTES.md, nobody becomes a fresh reader of a step that's added again under a title that it has had.
- Seen: the new step is called "Set the port", Ann is unspoiled for it, and she turns it green. While the old step is still in the guide, typing that title again is refused, but pasting it is accepted. "Update from a draft" shows that same heading and text as a rewrite, which loses its lamp. Neither README.md nor NOTES.md says that a heading's number is dropped.

**3. Code in a list item is shown and copied with the list's indent, which breaks the command.** A tester opens these instructions, and presses Copy:

`````
1. Write the file:

   ```sh
   cat > k.conf <<EOF
   port=80
   EOF
   ```
`````

- Right: three lines with no indent, as Markdown gives them, and as readers of the shipped guide will get them.
- Seen: each line begins with three spaces. In bash the here-document never ends, and k.conf gets "   port=80" and "   EOF". So a step that's right stops its tester, and spends a fresh reader.

**4. A good draft is refused if indented output has a row of tildes.** Paste this PowerShell error. A Python traceback's `    ~~~~^^` does the same.

```
## Run
If you see this, fix PATH:

    At line:1 char:1
    + kestrel
    + ~~~~~~~

## Check
Open it.
```

- Right: two steps. In Markdown, those indented lines open no fence.
- Seen: "The step “Run” has a block of code that's never closed.", and nothing is added.

### For the owner to decide
Each of these follows README.md or NOTES.md, but could hurt someone. All were tried.
- **An update can make a spoiled reader fresh, with no warning.** "Step 1" says "Set the port.", and stops Ann. The revised draft has a new "Step 1", and those same words as "Step 2". Titles are paired before instructions, so "Step 2" is new, and Ann turns it green. The warning about renaming isn't shown, since no step is taken out.
- **The same words can turn green for someone who struggled with them** in two more ways: if they're added again under another title, or if a draft is pasted twice before anyone has opened it.
- **A rewrite that only mends the first line's indent is dropped without a word.** Changing "  port: 80" to "port: 80" closes the form as if it had saved, and an update says that there's nothing to change. Split can leave such an indent on a second part.
- **Only fences make a block of code.** In a command that's indented by four spaces, ``export PATH=`pwd`/bin:$PATH`` is shown without its backticks. Split cuts inside a fenced block that's quoted with ">".
- **Pasting can change a draft's outline without saying so.** "## On Linux" and "## On macOS", each straight over "### Install", give two steps called "Install" that name no system. An underlined heading and its text join the step before. A section inside `<!-- -->` becomes a step. "## 404. Page not found" loses its number.
- **Already ruled on, and still so:** a lamp stays green when the briefing that its tester read is erased, and "Who to ask next" offers someone whose account is disabled. That there's no quota wasn't tried again.

## 2027-01-09, a second review, of 63b9686
The code is the same as above, so those four bugs are still open. This review left Markdown alone, and drove the built server from Chromium.

**Tried on the page:** 100 steps and 30 testers, on a desktop and a phone; scrolling and printing the Summary; two testers sharing a browser; a reload, a closing and an ended session in mid-note; a stale "Wave on"; clashing rewrites; a drag while a step is added; 60 versions of a long step; HTML in names, titles, steps and notes; and copying over plain http. **Tried on the server:** the HTML that it draws for testers and strangers; staff inviting or withdrawing existing accounts and admins; data saved by 1f0d2a1; a data file cut short; and two servers on one folder. All of that held, apart from what follows. `stet deploy docker` wouldn't run here, so out/backup wasn't tried.

### Bugs, worst first
All three are on the page, and are smaller than those above.

**1. Pairing a section with the arrow keys undoes a pairing that the writer has already made.** The steps are "Download", "Configure" and "Start", each with the instructions "How to TITLE.", and "Download" has stopped Ann. Preview this update:

```
## Get it
Fetch it.
## Set up
Edit it.
## Start
How to Start.
```

With the first section's picker focused and closed, press Down twice, to "Pair with 1. Download". On the second's, press Down three times, to "Pair with 2. Configure".
- Right: both are Rewritten, as they are if those two options are picked directly. NOTES.md says that a choice breaks only the pairs that it has to, and these two don't clash.
- Seen, in Chromium on Linux: "Get it" goes back to New, and "Download" to Taken out. The preview shows that, and its general warning about renaming comes back, but nothing says that a choice was dropped. After Apply, "Download" is out for good, and Ann turns "Get it" green.

**2. A previewed draft is lost without a word, with its edits and pairings.** Preview that draft, press "Edit the draft", add "Then wait.", and preview it again. Pair its first two sections. Then follow the link to the Control room, as if to check a lamp, and press Back.
- Right: the draft comes back, or is quoted in a notice. A draft that hasn't been previewed yet does come back, and a half-typed rewrite is quoted.
- Seen: an empty box and no notice. The pairings and "Then wait." are gone. Reloading a preview also empties the box.

**3. "Who to ask next" cuts off each tester's steps.** Ann joins a guide of eight steps. Open the Summary in a window that's 1,366 pixels wide.
- Right: all eight steps are named, since that list is what the panel is for.
- Seen: "Unspoiled for steps 1, 2, 3, 4, 5…", with no tooltip and no way to open it. It's cut just as short at 1,920 and 2,560 pixels, and is whole at 900. The table beside it does have the answer, a step at a time.

### For the owner to decide
All were tried.
- **Merging two steps makes a spoiled reader fresh, with no warning.** "Set the port" stops Ann, who hasn't opened "Start". A revised draft drops that heading, and moves its words into "Start". The preview says that Ann could turn it green, and she does, with the very words that stopped her. The warning about renaming isn't shown, since no step is added.
- **A space can spend a fresh reader.** If Ann is waved on while she's typing a note, the focus jumps to "Show step 2". Steady typing does nothing, but if she pauses for three seconds and carries on without looking, her first space opens the step. The same happens if a step is moved in front of the one that stopped her.
- **A stopped tester can't always log another try,** though NOTES.md says "at any time". If a held step is put in front of the one that stopped them, their screen has no form until the hold is lifted and they're past that step.
- **A disabled writer's guide stays open.** Its link still lets people join, and testers still open and log steps that nobody can watch. Nobody else can close it or replace the link.
