# Notes

## Open questions about the spec
- **Who may connect?** The spec names no users. There's no sign-in, so the server listens on 127.0.0.1 only, and a fix doesn't record who made it.
- **Is it a later edit if a field is given the value that it has, or is changed and changed back?** We say yes, since someone chose that value. An undo leaves such a field alone, and it makes a preview of its row stale.
- **Does a later fix still count once it has been undone?** We say no, so that fixes can be undone from the newest to the oldest.
- **Does a change to a column that a fix doesn't mention make its row "differ"?** We say yes, and refuse the commit.
- **If only part of a fix can be undone, is that part undone?** We say yes, after a preview that shows what's left out. The rest can be undone later.

## Rules that must always hold
1. A commit writes exactly the changes that I previewed, and nothing changes until I commit.
2. My commit is refused if the rows that match its conditions differ from those that I previewed.
3. Undoing a fix never overwrites a later edit.
4. No two rows ever have the same key, even after an undo.
5. With no edits in between, an undo restores every row exactly. Otherwise it restores every field that rules 3 and 4 allow.
6. A fix is saved whole or not at all. Once it's confirmed, it survives a crash, and so does what's needed to undo it.
