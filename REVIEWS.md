# Reviews

## 2027-01-06, at 7d95044
**No bug found.**

### What was tried, on the built server
- Strangers, and indexers on editors' routes. Repeats, with and without an `Idempotency-Key`. Odd
  ids, revision numbers, locators and cursors, and the order of terms in several scripts.
- Undos: the 101st deletion, copies from before a deletion or a restore, at the quotas, after 1,000
  missed moves, with memory full, and on the data of all three earlier builds.
- Six indexers and two editors at once for a minute, through 28 kills. After 19,000 edits, 9,900
  undos and 344 moves, every acknowledged locator was there, moved once by each revision.
- 50,000 headings with the longest paths, a million cited pages and a circle of 49,998 references.
  Each move, publication or refusal took under 2 s.
- Data that's cut short, replaced while in use, reached through a link or opened by two servers.

### For the owner to decide
Each of these was seen and could hurt a user, but may be what's wanted. The worst is first.

1. **A revision can make a deletion permanent, with no warning** (open in NOTES.md). Delete diet
   (10-12), and apply a revision with no row for page 12. That gets 200. The undo then gets 409
   `unmapped_pages`, even after a later revision that has page 12. Two things make it worse:
   - README.md says to add the heading afresh, but no route shows a deleted heading's locators or
     references, unless the last edition happens to have them.
   - Its deleted subheadings are lost too, though their own pages are mapped. They get
     `missing_parent`, "undo that first", which can't be done. Adding the parent afresh doesn't help.
2. **A late repeat of an undo reverses a colleague's new deletion.** Undo a deletion, have bob delete
   the heading again, and resend the undo. It gets 200, and the heading is back. An
   `Idempotency-Key` header prevents that, but README.md doesn't mention it.
3. **After a restore, a late apply can apply someone else's table.** Eve applies revision 1 (page 1
   to 5), a restore undoes it, and another editor uploads a new revision 1 (1 to 9). Eve's repeat
   gets 200, and moves page 1 to 9.
4. **A data file that's cut short can open with work missing.** Add 30 headings, delete 10, kill the
   service and cut off half of what's written in state.1, as a broken copy might. It starts with 12
   headings and no deletions, and the store only logs that it removed 7 bytes. After a clean stop,
   a file that's cut short is refused. README.md doesn't say how to take a backup.
5. **Paging can miss a heading** (in NOTES.md). With b, c and z, read a page of one, rename z to "a"
   and read on. Neither page has it.
6. **A move can leave a heading too big to save** (in NOTES.md). Move 20,000 separate pages to short
   ranges, and sending the copy back unchanged gets 413.
7. **An undo can hold up other changes and then be stopped** (in README.md). It took an unlikely page
   map: 10,000 cited pages, each sent to 10,001 pages, and then 60 more moves. The undo got 422
   `over_cpu` after 20 s, and a colleague's new heading waited 10 s.
