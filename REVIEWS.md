# Reviews

## 2027-01-07, after `RESUME fix ALL`
I found no wrong answer, lost write or panic. There's one small bug, about memory, and four gaps for
the owner to decide.

### What I tried
All of it was on the built server.
- About 1,500 random histories against a model of my own, with three sessions, three key columns,
  skips, both kinds of resume, undos of undos and kills. The rows agreed after every step.
- Three sessions resuming beside inserts and edits, through 51 kills. Each row was credited once, no
  confirmed insert was lost, and no number was used twice. Also 600 callers during a 25 s commit.
- Keywords as names, odd integers and escapes, lines that are cut short or look like HTTP, and HTTP.
- The largest lines, pages, `IN` lists and waiting sets, and 100 statements on 3 million rows.
- Too little memory, a file that can't grow, a second server through a link, and data from the two
  earlier versions.
- Each data file removed, cut short or altered. The server refused to start or gave the same answers,
  with one exception: after a kill, a journal that lacks its last write is taken for a torn one, and
  that's only logged. Cut further back, it's refused with exit code 2, which src/main.stet gives for a
  bad option.

### Bug
**A fix within the limits can need far more memory than README.md says.** "The wide table" is
`t (id INT KEY, c0 TEXT UNIQUE, …, c30 TEXT UNIQUE)`, with ids 0 to 49,999. In row i, column cj has the
number 100i + j, padded with zeros to 21 digits.
- Input: under `STET_MEMORY=2G`, on the wide table, send
  `UPDATE t SET c0 = c1, c1 = c2, …, c30 = c0`, `PREVIEW` and `COMMIT 1`. That's 62 MiB of text.
- Right answer: `OK fix=1 rows=50000`, since "The largest fixes need about 2 GB of memory", and the
  server used only 100 MB before.
- What it did: the preview was accepted. The commit ran for 26 s and reset the connection, and nothing
  was saved. It went through with 2.5 GB. With a table name of 64 letters it failed with 3 GB too, and
  went through with 4 GB. Its undo then failed with 4 GB, and went through with 5 GB.

### For the owner to decide
1. **Should a fix that commits always have room for its whole undo?** Under `STET_MEMORY=2G`, on the
   wide table, commit `UPDATE t SET c0 = NULL`. With no edits in between, `UNDO 1` promises
   `restore=50000`, and its `COMMIT` resets the connection, even after a restart. Rule 5 says that such
   an undo is never refused for its size. README.md warns of memory, but this one covers only 31 MiB,
   and the reply gives no advice. It goes through in two halves, or with 2.5 GB.
2. **Is it acceptable that rule 8's "several undos" can be thousands?** Create
   `t (id INT KEY, pos INT UNIQUE, body TEXT)`, with rows (i, 7919i mod 20000, "") for i from 1 to
   20,000. Commit `UPDATE t SET pos = pos + 1`, and then edit each body to 4,000 bytes. `UNDO 1` says
   `pages 1 to 335 fit`, but those pages give `restore=0` and `blocked=16750`, and the rest restore 2
   rows. These keys form no circle, but they aren't in the order of the pages. By my count, the best
   choice of pages takes 3,753 undos. I restored every row by 20,000 undos of one page each. With a
   circle of that size, no undo restored anything. You accepted that, but rule 8 doesn't mention it.
3. **Should `RESUME fix ALL` say when it leaves out a row that matches?** This goes with the open
   question in NOTES.md. Commit the ticket's upgrade, and send `EDIT t 1 SET plan = "trial"`.
   `RESUME 1 ALL` leaves row 1 out, says `skipped=0` and lists it nowhere, so a reviewer would think
   that every bad row had been caught. The ticket asks for "the rows that match them now".
4. **Is a row that's removed and inserted again the same customer?** After that upgrade, send
   `REMOVE t 2` and `INSERT INTO t VALUES (2, "trial", 50)`. `RESUME 1 ALL` shows
   `update t 2 n 50 -> 100`. That follows NOTES.md and the ticket's case 7, but an application that
   saves a row by replacing it gets no protection from rule 10.

## 2027-01-07, a second look at the same code
I found no wrong answer, lost write or panic. There's one small bug, about speed, and three gaps for
the owner to decide. The bug above is still open, and needs no text: in 2 GB, beside 150 MB of other
data, a fix that added 1 to 31 `INT UNIQUE` columns of 49,999 rows ran out of memory at its commit.

### What I tried
All of it was on the built server.
- Slow and failing syncs and writes during a commit, with a second caller asking about it, with and
  without a kill. Nobody saw a row, or got `ERR committed`, before it was on disk.
- 57 fixes of 50,000 rows through 24 kills and shutdowns, and then an undo of each. Every row came back
  exactly. The journal grew to 3.9 GB for 30 MB of rows, and the next start took 33 s.
- Four sessions racing 18,000 undos and undos of undos, with skips, beside edits. No edit was
  overwritten, and no key was repeated.
- The data folder removed or replaced while in use, a file of old values altered or cut short, and a
  journal and old values from different times. The request or the start was refused each time.
- Memory filled by 26 million rows, and then a restart, or filled by open previews. Also a chain of
  3,000 resumes, 2 million deleted rows, and a shutdown during a long commit.
- Every Unicode character in a key, the order of long keys with U+0000, and keys chosen to collide.

### Bug
**Looking up one row by its primary key is slow in a large table.**
- Input: create `t (id INT KEY, plan TEXT, n INT)` with ids 1 to 1,000,000. Check 300 rows by
  `SELECT * FROM t WHERE id = k`, for k = 1000, 2000, …, 300000.
- Right answer: those rows, within a second or so. It's the plain way to read a row, README.md warns of
  scans only for fixes, and `EDIT t k SET n = 1` on the same 300 rows took 0.1 s in all.
- What it did: it gave the rows in 126 s. With 26 million rows, one lookup took 11 s.

### For the owner to decide
1. **Should `RESUME fix ALL` be able to commit while bad rows are still arriving fast?** That's the
   ticket's own situation. On the table above, with three trial rows, commit the ticket's upgrade. Have
   another connection insert a trial row 50 ms after each reply. Send `RESUME fix ALL`, and then
   `SKIP STALE` and `COMMIT` together, as README.md advises. All 300 tries got `ERR stale`, over 103 s.
   With about five inserts a second, the first try went through. Rule 2 asks for the refusal, but
   README.md's "28 times in 30" suggests that a retry is enough. A new fix could add `AND id <= k`,
   and a resume can't.
2. **Should there be a way to learn that a commit wasn't saved, and won't be?** On that table with only
   trial rows, preview 100 statements `UPDATE t SET n = n + 50 WHERE plan = "trial" AND id = k`. Send
   `SKIP STALE` and `COMMIT 1` together, and disconnect 0.2 s later. On a new connection, `COMMIT 1`
   gives `ERR order` and `FIXES` lists nothing, and ten seconds later fix 1 has been committed.
   README.md only says what `ERR committed` means, but a reader would take those answers for "not
   saved". I typed the fix again, and the rows were credited twice. Only its pages would show that.
3. **Is the 40 s in NOTES.md meant as the longest that a commit holds up other writes?** The wait grows
   with the table, however few rows change. On 3 million trial rows, I committed 100 statements that
   each had 15 conditions like `plan IN ("trial", "p1")`, and then `id = k`. That changed 100 rows, and
   an `EDIT` waited 49 s. With four conditions each, it waited 12 s.
