# Notes

## Open questions about the spec
- **Is a guess "unaided"?** Here it isn't. A tester who had to guess got through in spite of the words, so only "It worked" turns a lamp green.
- **Does a second try count?** Here it doesn't. Someone who was stopped and then gets the same wording to work has already struggled with it, so only their first entry on a step can turn it green.
- **What if one fresh reader passes a wording and another is stopped by it?** The lamp is green, as the spec's rule says, and stays so until a rewrite. The step still ranks as a trouble spot.
- **May a stopped tester go on?** Not by themselves, since that would show them later steps. They can try again or read a rewrite, and the writer can wave them on.
- **Who is a writer?** Anyone with an account, for the guides that they start. Colleagues take turns at writing and testing, so it isn't a role that an admin gives.

## Rules that must always hold
Who may see and do what:
- A guide's **writer** sees all of it and its whole log. Nobody else can change the guide, its steps or who tests it.
- A **tester** joins by the writer's link. They see the guide's title and briefing, how many steps it has, the steps that they've opened, and their own entries.
- A **stranger** can't tell that a guide exists, unless they have its link. Admins and staff look after accounts, and are strangers to other people's guides.

The guide and its log:
1. A step turns green only when someone who never saw an earlier version completes its current wording unaided, at their first try.
2. Rewriting a step clears that lamp, and no other.
3. An entry stays attached to the words that its author read. No entry and no wording is ever changed or removed.
4. Nobody is shown a step before they're past every step that comes before it, and nobody has two steps open at once.
5. Nobody is shown a step without that being recorded, and the record is never forgotten. Nobody becomes a fresh reader again.
6. A tester never sees anyone else's notes.
7. Nobody logs an entry in someone else's name, or on a step that they haven't opened. The one exception is the sample's made-up testers, whose history arrives with it.
8. A writer can't test their own guide.
9. No fresh reader is shown a step while the writer holds it.
