# Reviews

## 2027-01-06, at 7d95044
**No bug found.**

### What was tried, on the built server
- Strangers, and indexers on editors' routes. Repeats, with and without an `Idempotency-Key`. Odd
  ids, revision numbers, locators and cursors, and the order of terms in several scripts.
- Undos: the 101st deletion, copies from before a deletion or a restore, at the quotas, after 1,000
  missed moves, with memory full, and on the data of all three earlier builds.
- Six indexers and two editors at once for a minute, through 28 kills. After 19,000 edits, 9,900
  undos and 344 moves, every acknowledged locator was there, moved once by each revision.
- 50,000 headings with the longest paths, a million cited pages and a circle of 49,998 references.
  Each move, publication or refusal took under 2 s.
- Data that's cut short, replaced while in use, reached through a link or opened by two servers.

### For the owner to decide
Each of these was seen and could hurt a user, but may be what's wanted. The worst is first.

1. **A revision can make a deletion permanent, with no warning** (open in NOTES.md). Delete diet
   (10-12), and apply a revision with no row for page 12. That gets 200. The undo then gets 409
   `unmapped_pages`, even after a later revision that has page 12. Two things make it worse:
   - README.md says to add the heading afresh, but no route shows a deleted heading's locators or
     references, unless the last edition happens to have them.
   - Its deleted subheadings are lost too, though their own pages are mapped. They get
     `missing_parent`, "undo that first", which can't be done. Adding the parent afresh doesn't help.
2. **A late repeat of an undo reverses a colleague's new deletion.** Undo a deletion, have bob delete
   the heading again, and resend the undo. It gets 200, and the heading is back. An
   `Idempotency-Key` header prevents that, but README.md doesn't mention it.
3. **After a restore, a late apply can apply someone else's table.** Eve applies revision 1 (page 1
   to 5), a restore undoes it, and another editor uploads a new revision 1 (1 to 9). Eve's repeat
   gets 200, and moves page 1 to 9.
4. **A data file that's cut short can open with work missing.** Add 30 headings, delete 10, kill the
   service and cut off half of what's written in state.1, as a broken copy might. It starts with 12
   headings and no deletions, and the store only logs that it removed 7 bytes. After a clean stop,
   a file that's cut short is refused. README.md doesn't say how to take a backup.
5. **Paging can miss a heading** (in NOTES.md). With b, c and z, read a page of one, rename z to "a"
   and read on. Neither page has it.
6. **A move can leave a heading too big to save** (in NOTES.md). Move 20,000 separate pages to short
   ranges, and sending the copy back unchanged gets 413.
7. **An undo can hold up other changes and then be stopped** (in README.md). It took an unlikely page
   map: 10,000 cited pages, each sent to 10,001 pages, and then 60 more moves. The undo got 422
   `over_cpu` after 20 s, and a colleague's new heading waited 10 s.

## 2027-01-06, at ef1433a
**One small bug, in alphabetical order.** This review looked where the one above didn't.

### Bug: case isn't ignored for some letters
- **Input.** Add the Old English headings "ƿæter", "Ƿulf" and "ƿynn" (with wynn, U+01BF and U+01F7),
  and publish.
- **The right answer** is that order, since NOTES.md says that alphabetical order ignores case.
  `GET /headings?starting_at=Ƿ` should give all three.
- **What it did.** The list and the edition have ƿæter, ƿynn, Ƿulf, and that search gives only Ƿulf.
  Likewise with the Coptic "ⲁⲅⲁⲡⲏ", "Ⲡⲁⲩⲗⲟⲥ" and "ⲣⲱⲙⲉ", `starting_at=ⲡ` (U+2CA1) skips Ⲡⲁⲩⲗⲟⲥ.
- **How far it goes.** Hundreds of capitals sort apart from their small letters: those of Coptic,
  Cherokee, Glagolitic and Osage, old Georgian, Greek and Cyrillic ones, and rarer Latin ones such
  as Ꜣ, Ꜥ, Ꞌ and Ɽ. The everyday Latin, Greek and Cyrillic letters are right.

### What was tried, on the built server
- Misspelled, repeated and null fields, broken UTF-8, a term with 120,000 accents, and a heading
  with 14,000 references. The order of some 2,300 capital or accented letters.
- Odd token lists, such as an empty token or one name in both. None got into the log. A refused
  publication or move, mended and sent again under the same `Idempotency-Key`.
- Six indexers renaming, refiling, deleting and undoing for a minute, while two editors moved and
  published. Through 2,500 refilings and 659 moves every listing was a sound tree, and each edition
  that was read back after the 6,080 publications had sound references and its own layout's pages.
- 2,000 undos after random moves, against a separate model of how ranges split. All agreed.
- 1,000 full page maps, with a restart. Four moves and publications of 50,000 headings with the
  longest paths, and then ten callers at once. With 1 GiB of memory some got 503 or 507, and the
  server carried on.
- A data file that can't grow: writes got 507, worked again once it could, and none was lost. 25
  copies of data/ taken during writes all opened with the acknowledged headings. A backup copied
  over newer data gave just the backup's headings.

### For the owner to decide
These are in addition to the seven above. Each was seen, and the worst is first.

1. **A reference can come to mean another heading, with no fault.** "quicksilver" refers to
   "Mercury" (5). Rename that to "Mercury (metal)", and add a new "Mercury" (90) for the planet.
   Publication gets 201, and sends the reader to the planet.
2. **An editor can't say which state of the index to publish.** Publish, add a half-done heading, and
   resend the request without an `Idempotency-Key`. Edition 2 has that heading, and edition 1 is
   gone. A body is ignored, so one that names an outdated `layout` gets 201 too.
3. **A late repeat of an addition makes a second heading.** Add "cats", rename it to "felines", and
   resend the addition without that header. The index then has both, with the same pages.
4. **A reference may lead to a heading with nothing in it** (in NOTES.md). One with no locators,
   references or subheadings is published, and so is a reference to it.
5. **Saving an old heading unchanged can break its reference** (in NOTES.md). In test/old_data,
   Gotham refers to "New York", and both spell that with a no-break space. Send back Gotham's copy,
   and publication is refused for a missing "New York", though the list seems to have it.
6. **Some scripts aren't in their dictionaries' order.** Japanese がか comes after かく, and Thai เกม
   after ขา. Numbers go digit by digit, so "Henry 10" comes before "Henry 2".
