# Notes

## What must always hold
1. A reader of the published index is never sent to a missing heading, or around in a circle, at any
   level. A publication that's refused for that names the headings at fault, and a sound index is
   never refused for it.
2. An edition has every heading exactly once, under its own parent. A publication that names a draft
   publishes exactly that draft, or nothing.
3. A revision moves every locator exactly once, at every level, however often it's sent and by whom.
   A heading then cites the pages that its old pages went to: all of them, and no others. One that
   was deleted at the time is moved as it comes back.
4. An edit from an outdated copy never undoes a colleague's edit or refiling, or brings back old
   page numbers, even across a restore. That part rests on chance, and README.md gives the odds.
5. Every subheading stands under a heading that exists, never under itself and never below the third
   level, even when requests arrive together.
6. A heading that's on the list of deleted ones is never in the index, so it's in no list of the
   index and no new edition.
7. An undo takes back only a deletion with the id and the version that it names, and just once, even
   if two people ask together. It never drops a page unless it's asked to, and names every page that
   it drops.
8. Sending back a term that was saved under today's rules never changes it.
9. Only editors upload page maps, apply them and publish. Nobody without a token sees anything.
10. Work that the service has acknowledged survives a crash.

## Other rules
### Terms
- A term that's sent, as a heading or a reference, is tidied. Soft hyphens, zero-width spaces, word
  joiners and byte-order marks are dropped, each run of spaces of any kind becomes one ordinary
  space, outer spaces are trimmed and accents are put in one form (NFC). That's what is saved.
- Terms are then compared exactly. So "Turkey" and "turkey" are two headings, a reference has to
  match its target's case, and other invisible characters, such as U+200C, tell terms apart.
- A term is 1 to 250 bytes once it's tidied. It can't be sent with control characters or marks that
  change the text's direction, or be just spaces and invisible characters.
- A heading that was saved with untidy spellings keeps them until it's next edited. Till then its
  term is a different one from the tidy spelling, so a tidied reference doesn't find it. The edit
  gets `term_taken` if another heading has the tidy spelling.

### Order
- Alphabetical order goes word by word, and ignores case, accents, spacing and invisible characters.
  It also skips these marks, which still tell terms apart: ' " ‘ ’ ‚ “ ” „ « » ‹ › ʻ ʼ ʿ ʾ. Other
  punctuation counts, and terms that tie go in the order of their bytes.
- Æ, Ø and ß sort as AE, O and SS. A letter's variant forms, such as ϑ, sort with it if they have
  the same capital. A symbol that has no small letter, such as ℂ, has a place of its own.
- What that order ignores or skips doesn't end a number, so 1'000 is a thousand. Leading zeros don't
  count. Full-width, Arabic, Persian, Devanagari, Bengali, Thai and Burmese digits count as 0 to 9.
- Reading order has the main headings alphabetically, each followed at once by its subheadings,
  which are ordered in the same way. The list and the faults (by `heading` and then by `see`) are in
  that order. An edition and a heading's references are put in it as they're saved, and stay so.
- A cursor stands for a place in reading order, so it still works once its heading is gone. A
  heading whose path changes between two batches may be in both or in neither. Any other text gets
  the first batch.

### Headings
- Pages are whole numbers from 1 to 20,000, never roman numerals. A range is written in full:
  "123-125", and not "123-5".
- A heading may have locators, references, both or neither. Its locators are kept in page order,
  without exact repeats. Separate ones are never joined, even by a move that makes them neighbors or
  makes them overlap.
- Adding, editing, refiling, deleting or bringing back a heading changes no other's version. So a
  copy stays current when a heading above it is renamed or refiled, though its `path` is outdated.
- A change to a heading is refused with the first of these that applies: `outdated_layout`, 404,
  `outdated_version`, `missing_parent`, `bad_nesting`, `has_subheadings`, `term_taken`.

### Deletions
- A deleted heading's term is free, and it doesn't count toward the quotas or hold up a revision.
  Nor does it count as a subheading, so its parent can be deleted or refiled.
- An undo brings back no other heading, not even a parent. It's refused with the first of these that
  applies: 404, `outdated_version`, `unmapped_pages`, `missing_parent`, `bad_nesting`, `term_taken`,
  `conflict`.
- A range that loses a page in an undo is split only where its other new pages have a gap. So if 10
  goes to 20, 11 is lost and 12 goes to 21, then 10-12 comes back as 20-21.

### Revisions and restores
- Revisions are numbered from 1 with no gaps, and list each old page at most once. Uploading the
  same one again gets 200. Applying one supersedes any others from the same layout, for good.
- A page map from a layout that the index has no record of, such as one that a restore undid, gets
  `outdated_layout` even if its number is wrong or taken too.
- After a restore, a copy that's current in the backup is current again, and the list of deleted
  headings is the backup's. A restart outdates nothing.

### References and publication
- A reference is missing unless a heading has exactly its path, so a plain term never finds a
  subheading. Renaming, refiling or deleting a heading makes faults of the references to it, and to
  anything under it.
- A chain of references is no fault. A circle is one even if its headings have locators too, and so
  is a heading that refers to itself. Standing under a heading is no step in a circle, and a refusal
  doesn't name a heading that only leads into one.
- A revision that's waiting to be applied doesn't hold up publication.
- Only the last edition is kept.
- A draft is good again once a change is taken back, and saving a heading unchanged doesn't outdate
  it. An empty `draft=` gets `outdated_draft`.

### Quotas and tokens
- The index may have 50,000 headings, counting subheadings, 50,000 references and 1,000 revisions,
  and its locators may cover 1,000,000 pages in all. A move that would exceed that is refused whole.
- A request's body may be 256 KiB, or 2 MB for a page map. A move can take a heading with some
  20,000 locators past that. It's still read, moved and published, but an edit gets 413 unless it
  cuts the heading down.
- A token that's in both lists is an indexer's. Both lists have to be set, and `{}` is an empty one.
