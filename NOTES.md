# Notes

## Rules that must always hold
1. Nothing changes until I commit. A commit, with or without `SKIP STALE`, writes exactly the changes that I previewed and didn't skip, as they were first shown.
2. My commit is refused if the rows that match its conditions differ from those that I previewed. Only skipped rows don't count, and in a plain `RESUME`, rows that aren't waiting, and in `RESUME fix ALL`, rows that its chain has changed.
3. Undoing a fix never overwrites a later edit.
4. No two rows ever have the same key, even after an undo.
5. An undo restores every field on its pages that rules 3 and 4 allow, and writes no row that's skipped or on another page. With no edits in between, `UNDO fix` is never refused for its size, and restores every row exactly. That includes undoing an undo that was within the limit on text, and undoing a resume, which leaves the earlier fix's work in place.
6. There's a way to undo a fix however much its rows have grown, though it may take thousands of undos. Refusing one for its size doesn't run out of memory, and nor does refusing the commit of one whose rows have grown since its preview.
7. A fix is saved whole or not at all. Once it's confirmed, it survives a crash, and so does what's needed to undo it.
8. With no write in between, a commit after a successful `SKIP STALE` goes through, unless its number has been canceled, it's empty or the store can't save it, as with a key that's too long. If it would have gone through anyway, nothing more is skipped. `COMMIT fix SKIP STALE` gets `ERR stale` only if a rival resume was committed.
9. A fix and its chain of resumes never change a row twice, whatever the races or crashes.
10. Once `CANCEL` has said `OK`, that fix is never committed, whatever the races or crashes.
11. The memory that README.md's rule gives is enough for a fix and its undo.

## Other rules

### Requests
- A blank line gets no reply.
- A name has up to 64 letters, digits and underscores, doesn't begin with a digit, and isn't "null". A table can't be altered or dropped.
- Texts are compared byte by byte. A sum with NULL is NULL, and one that overflows rejects the request.

### Previews and commits
- A rejected statement leaves the session's earlier ones in place. An accepted one ends the preview.
- `UNDO` and `RESUME` are refused while the session has statements that aren't committed or discarded.
- Every preview uses up a fix number, so the committed ones have gaps, and are in the order of their previews. While the disk is full, nothing can be previewed.
- A `PREVIEW`, an `UNDO` or a `RESUME` that's over a limit still uses up a number, and ends the session's preview. One that gets `ERR missing` does neither.
- A preview lists rows by table, in the order that they were inserted. A fix names a row by the primary key that it had before, and an undo by the one that it has now, if it's live.
- A fix counts every row that it matches as changed, even if the values stay the same.
- Keys only have to be unique once all of a fix's statements have run, so rows can trade them.
- A change to any column of a previewed row makes it differ, even one that the fix doesn't mention.
- A commit doesn't require that every page was read, and a fix doesn't record who made it.
- A commit holds up every other write, and `CANCEL`, for a time that has no limit. Reads go on.
- `CANCEL` takes the number of any preview, even an undo's, a resume's or one that was refused or has ended. 0 and negative numbers get `ERR missing`.
- A session can still page through and skip rows of a preview that has been canceled. Only its commit is refused.

### Undos
- It's a later edit even if a field is given the value that it has, or is changed and changed back. An undo leaves such a field alone, and it makes a preview of its row stale.
- A later fix no longer counts once it has been undone, so fixes can be undone from the newest to the oldest. Nor does the undo that took it back count as an edit, so after both, an earlier preview can still be committed, and an older undo can be undone over it.
- A deleted row is brought back whole or not at all.
- Unless 1 ≤ a ≤ b ≤ the fix's last page, `UNDO fix PAGES a TO b` gets `ERR missing`.
- An undo's commit is refused if any row that it covers and hasn't skipped has been written since the preview, or if the obstacles have changed.
- The origin that an undo's page gives for a value is the write that first made it, even if an undo has since put it back.

### Skips
- An undo's obstacles are compared after its `changed` rows are skipped, so a row stays in the preview if a skipped row still blocks it just as its page says.
- An undo's pages can name several rows by one key, and `SKIP FROM` skips them all. A row that gains an obstacle is skipped whole, even if it was blocked already.
- Once `COMMIT fix SKIP STALE` has gone through, nothing lists the rows that it skipped. `RESUME` shows those of a fix that still match.

### Resumes
- A fix that has been undone can still be resumed. One whose resume has been undone can't, but that resume can.
- A waiting row keeps its identity, and counts in `waiting=k` even if it's gone or no longer matches.
- A waiting row that a resume omitted makes it stale if it matches again, and `SKIP STALE` skips it as `new`.
- A row that `RESUME fix ALL` leaves out doesn't wait, and counts toward no limit. It keeps its keys, so a row that needs one is skipped as `key`.
- A row that a resume skips from the start doesn't count toward its text, and can't have it refused for a repeated or NULL key. A sum that overflows in any row that it would change does.
