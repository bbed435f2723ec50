# Notes

## What must always hold
1. A reader of the published index is never sent to a missing heading, or around in a circle, at
   any level.
2. A refused publication names the headings at fault, and a sound index is never refused.
3. A page-map revision moves every locator exactly once, at every level, however often it's sent and
   by whom. A heading that was deleted at the time is moved as it comes back.
4. After a move, a heading cites the pages that its old pages went to: all of them, and no others.
5. An edit from an outdated copy never undoes a colleague's edit or refiling, or brings back old
   page numbers, even across a restore from a backup. That part rests on chance, and README.md gives
   the limit.
6. Only editors upload page maps, apply them and publish. Nobody without a token sees anything.
7. Work that the service has acknowledged survives a crash.
8. Sending back a term that was saved under today's rules never changes it.
9. Every subheading stands under a heading that exists, never under itself and never below the third
   level, even when requests arrive together.
10. An edition has every heading exactly once, under its own parent.
11. A heading is never both in the index and on the list of deleted ones, and it comes back just
    once, even if two people ask together.
12. While a heading is on that list, it's in no listing of the index and no new edition.
13. An undo never drops a page unless it's asked to, and names every page that it drops.
14. A publication that names a draft publishes exactly that draft, or nothing.
15. An undo takes back only a deletion with the id and the version that it names.

## Other rules
- A term that's sent, as a heading or a reference, is tidied. Soft hyphens, zero-width spaces, word
  joiners and byte-order marks are dropped, each run of spaces of any kind becomes one ordinary
  space, outer spaces are trimmed and accents are put in one form (NFC). That's what is saved.
- Terms are then compared exactly. So "Turkey" and "turkey" are two headings, a reference has to
  match its target's case, and other invisible characters, such as U+200C, tell terms apart.
- A term is 1 to 250 bytes once it's tidied. It can't be sent with control characters or marks that
  change the text's direction, or be just spaces and invisible characters.
- A heading that was saved with untidy spellings keeps them until it's next edited. Till then its
  term is a different one from the tidy spelling, so a new reference doesn't find it. The edit gets
  `term_taken` if another heading has the tidy spelling.
- Alphabetical order goes word by word, and ignores case, accents, spacing and invisible characters.
  It also skips these marks, which still tell terms apart: ' " ‘ ’ ‚ “ ” „ « » ‹ › ʻ ʼ ʿ ʾ. Other
  punctuation counts, and terms that tie go in the order of their bytes.
- A letter's variant forms, such as ϑ, sort with it if they have the same capital. A symbol that has
  no small letter, such as ℂ, has a place of its own.
- What that order ignores or skips doesn't end a number, so 1'000 is a thousand. Leading zeros don't
  count. Full-width, Arabic, Persian, Devanagari, Bengali, Thai and Burmese digits count as 0 to 9.
- Reading order has the main headings alphabetically, each followed at once by its subheadings,
  which are ordered in the same way. The list, an edition, a heading's references and the faults (by
  `heading` and then by `see`) are all in that order.
- A saved edition, or a heading's list of references, keeps the order that it was saved in.
- A cursor stands for a place in reading order, so it still works once its heading is gone. A
  heading whose path changes between two batches may be in both or in neither. Any other text, such
  as a cursor from before there were subheadings, gets the first batch.
- A heading may have locators, references, both or neither. A chain of references is no fault. A
  circle is one even if its headings have locators too, and so is a heading that refers to itself.
- A refused publication names just the headings on a circle, and not one that only leads into it.
- A reference is missing unless a heading has exactly its path, so a plain term never finds a
  subheading. Standing under a heading is no step in a circle.
- Renaming, refiling or deleting a heading leaves references as they are, so those to it, or to
  anything under it, become faults.
- A subheading is a heading in its own right, and counts toward the quotas. Its term need only be
  free among those with the same parent.
- Adding, editing, refiling, deleting or bringing back a heading changes no other's version. So a
  copy stays current when a heading above it is renamed or refiled, though its `path` is outdated.
- A change to a heading is refused with the first of these that applies: `outdated_layout`, 404,
  `outdated_version`, `missing_parent`, `bad_nesting`, `has_subheadings`, `term_taken`.
- A deleted heading's term is free, and it doesn't count toward the quotas or hold up a revision.
  Nor does it count as a subheading, so its parent can be deleted or refiled.
- An undo gives the heading a new version, so a copy from before the deletion is outdated, and a
  repeat of the deletion is refused. It brings back no other heading, not even its parent.
- An undo is refused with the first of these that applies: 404, `outdated_version`,
  `unmapped_pages`, `missing_parent`, `bad_nesting`, `term_taken`, `conflict`.
- A range that loses a page in an undo is split only where its other new pages have a gap. So if 10
  goes to 20, 11 is lost and 12 goes to 21, then 10-12 comes back as 20-21.
- A restore takes the list of deleted headings back to the backup's too.
- A heading that was saved before there were subheadings is a main heading.
- Pages are whole numbers from 1 to 20,000, never roman numerals. A range is written in full:
  "123-125", and not "123-5".
- A heading's locators are kept in page order, without exact repeats. Separate locators are never
  joined, even by a move that makes them neighbors or makes them overlap.
- Revisions are numbered from 1 with no gaps, and list each old page at most once. Uploading the
  same one again gets 200. Applying one supersedes any others from the same layout, for good.
- A restore outdates the copies and layouts that it undid, and a copy that's current in the backup
  is current again. A restart outdates nothing.
- A page map from a layout that the index has no record of, such as an undone one, gets
  `outdated_layout` even if its number is wrong or taken too.
- A revision that lacks a cited page can't be applied. Those locators have to be removed first, or a
  fuller revision uploaded.
- A revision that's waiting to be applied doesn't hold up publication.
- A draft is good whenever the index would make the same edition, in the same layout. So it's good
  again once a change is taken back, and saving a heading unchanged doesn't outdate it. An empty
  `draft=` gets `outdated_draft`.
- An edition doesn't follow later edits or moves, and only the last one is kept.
- The index may have 50,000 headings, 50,000 references and 1,000 revisions, and its locators may
  cover 1,000,000 pages in all. A move that would go over that is refused whole.
- A request's body may be 256 KiB, or 2 MB for a page map. A move can take a heading with some
  20,000 locators past that. It's still read, moved and published, but an edit gets 413 unless it
  cuts the heading down.
- Editors can do all that indexers can. A token that's in both lists is an indexer's. Both lists
  have to be set, and `{}` is an empty one.
