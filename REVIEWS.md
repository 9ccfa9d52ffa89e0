# Reviews

## 2027-01-09, of ef82c41
**Tried on the built server:** a tester, a stranger and an admin on nine of the writer's calls; 60 races of four splits and a tester; a kill and a restart; out-of-range numbers; 3,500 splits of random markup and odd characters; and odd drafts, with rustdoc as a second reader of Markdown. **Tried through the page:** a half-typed note or rewrite while its step is split, moved or taken out; a removal and a restart in mid-note; double clicks; splitting twice; and an update that rewrites 100 long steps. All of that held, apart from what follows.

### Bugs, worst first
**1. An indented fence inside a block of code ends the block, so two steps become one.** Paste this draft:

`````
## Configure
```yaml
motd: |
    ```sh
    kestrel start
    ```
```
## Start
```sh
kestrel start
```
`````

- Right: two steps, "Configure" and "Start". NOTES.md says that code is marked as in Markdown, where a fence that's four spaces deeper than its block is part of the code.
- Seen: it's accepted with no warning, as the one step "Configure". A tester who opens that is shown "## Start" and its command, though SPEC.md says that testers can't see later steps. "Start" has no lamp of its own.

Split also cuts inside such a block, which its ticket rules out. Type these instructions:

`````
Save this:
```yaml
motd: |
    Run:
    ```
    kestrel start
    ```
port: 80
```
`````

- Right: the second part can begin only at the opening fence, and a tester sees one block.
- Seen: Split also offers "kestrel start" and the inner fence after it, and a split at "kestrel start" is saved. Unsplit, a tester sees the file as two blocks with a paragraph between them, and without its two inner fences.

**2. A step with a numbered title, pasted again, turns green for the tester it stopped.** Type a step titled "1. Set the port", with the instructions "Set it.". It stops Ann. Take it out, and paste "## 1. Set the port" with "Set it." under it. Ann logs "It worked".
- Right: Ann isn't unspoiled, and the lamp is blue. By rule 5 of NOTES.md, nobody becomes a fresh reader of a step that's added again under a title that it has had.
- Seen: the new step is called "Set the port", Ann is unspoiled for it, and she turns it green. While the old step is still in the guide, typing that title again is refused, but pasting it is accepted. "Update from a draft" shows that same heading and text as a rewrite, which loses its lamp. Neither README.md nor NOTES.md says that a heading's number is dropped.

**3. Code in a list item is shown and copied with the list's indent, which breaks the command.** A tester opens these instructions, and presses Copy:

`````
1. Write the file:

   ```sh
   cat > k.conf <<EOF
   port=80
   EOF
   ```
`````

- Right: three lines with no indent, as Markdown gives them, and as readers of the shipped guide will get them.
- Seen: each line begins with three spaces. In bash the here-document never ends, and k.conf gets "   port=80" and "   EOF". So a step that's right stops its tester, and spends a fresh reader.

**4. A good draft is refused if indented output has a row of tildes.** Paste this PowerShell error. A Python traceback's `    ~~~~^^` does the same.

```
## Run
If you see this, fix PATH:

    At line:1 char:1
    + kestrel
    + ~~~~~~~

## Check
Open it.
```

- Right: two steps. In Markdown, those indented lines open no fence.
- Seen: "The step “Run” has a block of code that's never closed.", and nothing is added.

### For the owner to decide
Each of these follows README.md or NOTES.md, but could hurt someone. All were tried.
- **An update can make a spoiled reader fresh, with no warning.** "Step 1" says "Set the port.", and stops Ann. The revised draft has a new "Step 1", and those same words as "Step 2". Titles are paired before instructions, so "Step 2" is new, and Ann turns it green. The warning about renaming isn't shown, since no step is taken out.
- **The same words can turn green for someone who struggled with them** in two more ways: if they're added again under another title, or if a draft is pasted twice before anyone has opened it.
- **A rewrite that only mends the first line's indent is dropped without a word.** Changing "  port: 80" to "port: 80" closes the form as if it had saved, and an update says that there's nothing to change. Split can leave such an indent on a second part.
- **Only fences make a block of code.** In a command that's indented by four spaces, ``export PATH=`pwd`/bin:$PATH`` is shown without its backticks. Split cuts inside a fenced block that's quoted with ">".
- **Pasting can change a draft's outline without saying so.** "## On Linux" and "## On macOS", each straight over "### Install", give two steps called "Install" that name no system. An underlined heading and its text join the step before. A section inside `<!-- -->` becomes a step. "## 404. Page not found" loses its number.
- **Already ruled on, and still so:** a lamp stays green when the briefing that its tester read is erased, and "Who to ask next" offers someone whose account is disabled. That there's no quota wasn't tried again.
