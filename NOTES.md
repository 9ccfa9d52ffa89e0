# Notes

## Rules that must always hold
Who may see and do what:
- A guide's **writer** sees all of it and its whole log. Nobody else can change the guide, its steps or who tests it, split a step or preview an update.
- A **tester** joins by the writer's link. They see the guide's title and briefing, how many steps it has, the steps that they've opened, and their own entries.
- A **removed tester** loses all access, and is sent no wording and no note of that guide, not even their own.
- With JOIN_DOMAINS set, nobody at another domain can create their own account. Staff can still invite any address.
- A **stranger** can't tell that a guide exists, unless they have its link. Admins and staff look after accounts, and are strangers to other people's guides.

The guide and its log:
1. A step turns green only when someone who never saw an earlier version completes its current wording unaided, at their first try.
2. Rewriting a step clears that lamp, and no other.
3. An entry stays attached to the words that its author read. No entry and no wording is ever changed or removed.
4. Nobody is shown a step before they're past every step that comes before it, and nobody has two steps open at once.
5. Nobody is shown a step without that being recorded, and the record is never forgotten. Nobody becomes a fresh reader again, even if the step is split, or added again under a title that it has had. Whether a title was typed or pasted makes no difference.
6. A tester never sees anyone else's notes.
7. Nobody logs an entry in someone else's name, or on a step that they haven't opened. The one exception is the sample's made-up testers, whose history arrives with it.
8. A writer can't test their own guide.
9. Nobody opens a step for the first time while the writer holds it.

An update from a draft:
1. Applying it does exactly what its preview showed, or nothing. A preview changes nothing.
2. A step that it leaves unchanged keeps its version, lamp and fresh readers, wherever it moves.

A split:
1. It loses no word, and saves both parts or nothing.
2. It changes no other step's words, version or lamp.

## Other rules that a user would notice
Accounts and testers:
- Anyone with an account is a writer, for the guides that they start. It isn't a role that an admin gives.
- JOIN_DOMAINS is tested again when a code is entered, so it also stops one that was mailed before it was set. Text that isn't an address gets the same refusal, and a setting of only commas lets nobody join.
- A removed tester can't rejoin by the link, though the writer can bring them back. Their entries still light the lamps, but they aren't counted as unspoiled.
- While a guide's testing is closed, nobody can join it, open a step or log one, and it leaves its testers' lists. Its writer can still change it. A guide is never deleted.
- Anyone can load the sample, unless they already have one open. Its made-up testers don't move.

Lamps and the writer's screens:
- Only "It worked" is unaided, so a guess turns no lamp green.
- A green lamp stays so until a rewrite, even if the same wording stops someone else. The step still ranks as a trouble spot, and once every lamp is green, the Summary names it in place of "ready to ship".
- A lamp that isn't green is red if its current wording has stopped someone, amber if it took a guess or help, blue if it has only worked for people who knew the step, and otherwise dark.
- Trouble spots are ranked by the current wording alone. Each tester counts once, at their worst: 5 for a stop, 3 for help and 1 for a guess. A tie goes to the earlier step.
- "Who to ask next" shows all of each tester's steps at every width, and gives three or more in a row as a range.
- The writer's log shows its newest 40 entries, and a step's screen the newest 40 on each wording, until they ask for older ones.

A tester's way through a guide:
- A step is open from when a tester opens it until they log it. They're at that step, or else at the first that they aren't past. So one that's put in behind them comes next.
- Opening a step spoils a tester for its rewrites, whether or not they log it. So the next step waits until they ask for it.
- Any outcome but "It worked" needs a note. The four outcomes are shown in even rows, at every width.
- A stopped tester can't go on by themselves. They can try again or read a rewrite, and the writer can wave them on. Their screen offers another try only while they're at that step, though one that's sent from an older screen is still saved. Once they have 20 entries on a step, they can't log that the same wording has stopped them again.
- A rewrite doesn't change the words under someone who is reading them. They can read it once they've logged the step and are past all that now come before it. If they were already past it, being stopped by it doesn't cost them their place.

Changing a guide:
- Any change to a step's title or instructions is a rewrite, even going back to earlier words. Spaces of any kind at either end don't count, and moving a step clears no lamp.
- The briefing isn't part of any step's wording. It has no versions, changing it clears no lamp, and it's left out when the guide is copied.
- A hold stays until the writer lifts it, through any rewrite or update. If a held step is split, both parts are held, and each hold is lifted separately.
- A step that's taken out can't be put back. It no longer counts as open for someone who was reading it, but an entry that they still send on it is kept.

Who already knows a step:
- Two titles are **the same** whatever their case, the spaces at either end, how an accented letter was typed, any numbers such as "1. " at the start, and any #s that follow a space at the end. So "Use C #" and "Use C" are the same title, and "Use C#" is another.
- A new step, whether it's typed, pasted or a split's second part, **matches** each older step of its guide that somebody has seen and that has ever had the same title. That's only decided as it's added, so a rewrite to an old title matches nothing. A draft's steps don't match each other.
- If a matching step is still in the guide, the new one is refused, and a draft then adds nothing. The refusal gives that step's number and current title.
- Everyone who had seen any version of a step that the new one matches, or was split from, counts as having seen an earlier version of it, even a removed tester. That carries on through later matches and splits. They still have to open it in turn, and wait at its hold.

Code in a text:
- Instructions are plain text, apart from code, which is marked with backticks or tildes. Pasting, updating, splitting, showing and copying all find it in the same way.
- Only a fence opens a block, and not one that's quoted with ">". A block ends only at its closing fence, and not with its list item. One that's never closed runs to the end of its step, and a draft that has one is refused.
- In an indent, a tab counts as four spaces and any other kind of space as one. A fence that follows a list's bullet is as deep as its marks are.
- A fence that's four or more spaces deeper than the one that opened its block is part of the code. A line that's indented by four or more opens a block only if that's closed before any other text that's indented by less than four.
- A block's lines are shown and copied without the indent of its opening fence, and what's left of a tab becomes spaces. The saved words keep every space. Whatever else is on an opening fence's line is shown above its block, so no word is ever hidden.

Pasting a draft, and copying the guide out:
- A heading is a line that begins with one to six #s and a space, and not one that's underlined. Text before the first heading is refused.
- A typed title keeps its number, and a pasted heading loses it, so "## 1. Download" becomes "Download". It loses its closing #s too.
- A heading with no text is skipped only if the next heading has more #s. Otherwise the draft is refused, and the refusal names the first such heading.
- Front matter is skipped, from a very first line of `---` to the next such line. If any line of it looks like a heading, as a YAML comment does, it's text before the first heading.
- In the guide's copy, a block of code ends with its step, and a line of a step that would pass for a heading has its # escaped. A title is put on one line, and one that ends in a lone # gets a closing # after it.
- Updating from that copy changes nothing, whatever was typed into the steps. So instructions that are just as they were copied count as the step's own, even if the copy is over 5,000 characters. Once they're edited they're taken as written, with any backslash or fence that the copy added.

Updating from a draft:
- A section leaves a step **unchanged** if it has the step's instructions, and the step's title is just its heading, with its number or without.
- Sections are paired with steps, one to one, in three rounds: those that leave a step unchanged, then those with the same title, and then those with the same instructions. In each round the unpaired sections go in order, and each takes the earliest unpaired step that fits.
- The first round begins with the headings that fit a step with their number, unless ignoring numbers leaves more steps unchanged, as it does for the guide's own copy.
- The writer can then pair a section with any step, make it new or leave it out. Such a choice breaks only the pairs that it has to, and the rounds run again for any section that has no step and no choice. Editing the draft clears the choices.
- The preview follows a picker as it changes, but the choice is only settled when the writer leaves that picker. Until then each option takes the place of the one before, and going back to the first is no choice. A section that loses its step to a settled choice loses its own choice too.
- An update changes only the guide's steps. It rewrites each paired step that isn't unchanged, takes out those that have no section, and only then adds the new ones, so a title that it gives to a paired step can match too. The guide ends in the draft's order, and the limit of 100 is on that result.
- The preview lists every section and step, with its old and new numbers, and counts each kind and the green lamps lost. It shows the lamp that a rewritten or taken-out step loses, and who could turn a rewritten or new one green. It warns about renaming if a step is added while one that somebody has seen is taken out.
- There's no Apply if the update would be refused, or would change nothing. A new order alone is a change.
- A preview stands still until the writer changes a pairing. Apply saves nothing if the steps' words or order have changed since, or anything shown for a rewritten, new or taken-out step has, as when a tester joins. It says why, and shows a new preview with each choice whose step is still there. Testers' progress on an unchanged step doesn't block it, unless that makes the step match a new one, which is then refused.

Splitting a step:
- The second part can begin at any line that isn't blank, apart from the first such line. It can begin at a block of code's opening fence, but not inside the block or at its closing fence. If a step has no such line, its screen says that it can't be split.
- Blank lines at the cut are dropped, and every other line stays as it is, with its indent. The first part is the step's next version, with its title and place. The second is a new step straight after it.
- Before a split is saved, the writer sees both parts, and is told if a green lamp will go out. It's refused if the guide has 100 steps, or if the step has been taken out or rewritten since they pressed Split, even back to the same words. The form keeps the words that it opened with, until they ask to start again from the rewrite.
