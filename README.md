# Shared Index Editor

An HTTP service where indexers edit one book's index together. Editors move its page numbers when
the book is laid out again, and publish it once its see-references are sound. NOTES.md has the
rules and the smaller decisions.

## Running it
Each list is `name:token` pairs, separated by commas. Use long random tokens of your own.

    stet build
    export INDEXER_TOKENS=ann:example-token-for-ann EDITOR_TOKENS=eve:example-token-for-eve
    tmp/main

It listens on 127.0.0.1:8080 and saves in data/, unless you set `HOST`, `PORT` or `DATA`. To add or
remove someone, change a list and restart it. In another shell:

    ann() { curl "127.0.0.1:8080$@" -H 'Authorization: Bearer example-token-for-ann'; }
    eve() { curl "127.0.0.1:8080$@" -H 'Authorization: Bearer example-token-for-eve'; }

    ann /headings --json '{"layout": 0, "term": "felines", "see": ["cats"]}'
    eve /publication -X POST    # refused: felines refers to cats, which is missing
    ann /headings --json '{"layout": 0, "term": "cats", "locators": ["1-3"]}'
    eve /page-maps/1 -X PUT --json '{"from_layout": 0,
      "pages": [{"old": 1, "new": 1}, {"old": 2, "new": "2-3"}, {"old": 3, "new": 9}]}'
    eve /page-maps/1/apply -X POST
    eve /publication -X POST
    ann /publication            # cats is now on 1-3 and 9

To restore a backup, stop the service, put data/ back and start it. Copies and layouts that the
restore undid are then refused (see "Versions and layouts" for the limit). Take a backup before an
upgrade, since an earlier build may refuse data that a later one has saved.

## The API
| Route | Who | What it does |
|-|-|-|
| `GET /headings` | all | Lists the headings of every level, in reading order. It takes `limit`, `starting_at` (a main heading's term) and `cursor` (the last reply's `next`) |
| `GET /headings/:id` | all | Shows `id`, `version`, `layout`, `parent`, `path`, `term`, `locators` and `see` |
| `POST /headings` | all | Adds one, from `layout`, `term` and any `parent`, `locators` and `see` |
| `PUT /headings/:id` | all | Saves an edit. Send back the whole copy that you read, with its `version` and `layout` |
| `DELETE /headings/:id?version=N` | all | Deletes it |
| `GET /deleted` | all | Lists the deleted `headings`, latest first. Each has its `id`, the `version` and `path` that it had, and `deleted_by` |
| `POST /deleted/:id/undo?version=N` | all | Puts one back, if N is its listed `version`, and gives a current copy. It may also have `drop_lost` in its query. It takes no body, and an id that isn't listed gets 404 |
| `GET /page-maps` | all | Shows the current `layout`, `last_applied`, the `next_revision` and each revision's status |
| `GET /page-maps/:number` | all | Shows a revision's table |
| `PUT /page-maps/:number` | editors | Uploads the next revision, from `from_layout` and `pages` |
| `POST /page-maps/:number/apply` | editors | Moves every locator. A repeat gets 200 with `already_applied: true` |
| `GET /faults` | all | Lists the `missing` and `circular` references, as `{"heading", "see"}` pairs, and gives the `draft` |
| `POST /publication` | editors | Publishes the index, or gets 409 with those lists. Add `?draft=D` to publish only what you checked |
| `GET /publication` | all | Shows the last edition, with its `layout` and `last_applied`. Its `headings` are the main ones, and every entry has `subheadings` |

"All" is everyone who has a token. Only `GET /healthz` needs none.

**Subheadings.** There are three levels at most. `parent` is the id of the heading that one stands
under, or null for a main heading, and `path` is the terms from its main heading down to itself. An
edit with another `parent` refiles the heading, with all that's under it. One that leaves `parent`
out keeps the heading where it is, and its `path` is ignored.

**Order.** A run of the digits 0 to 9 goes by its value, however long it is, so "Apollo 8" comes
before "Apollo 11". Roman numerals are just letters, so "Henry IX" comes before "Henry V". A comma or
a point ends a number, so "1,000" comes before "2", and "1.5" before "1.25". NOTES.md has the rest.

**References.** An item of `see` is a main heading's term, or a path of one to three terms, such as
`["cats", "diet"]`. Replies give a path of one term as the plain term, in `see` and in faults.

**Deletions.** The list holds 100, and one more deletion drops the oldest for good. A heading comes
back with its id, parent, term, locators and references, and a new version. If revisions have been
applied meanwhile, its locators are moved by each in turn. One that can't go back gets 409, and stays
on the list.

If any of those revisions had no row for some of its pages, the undo gets `unmapped_pages`, with
`lost`. That has a `{"revision", "pages"}` for each such revision, oldest first, whose `pages` are
merged ranges, numbered as they were just before it. With `drop_lost=true` the undo goes on without
those pages, even if that leaves no locators, though the other refusals still apply. Its 200 has a
current copy and that list, as `{"heading", "lost"}`, even if nothing was lost. `drop_lost=false` is
an ordinary undo, and any other value gets 400.

**Drafts.** Read `draft` before you check the index, and name it when you publish. If the edition's
headings or layout would then differ, you get `outdated_draft`, ahead of any faults, and nothing
changes. Uploads, publications and restarts don't outdate a draft. It's an opaque text that's safe in
a URL. Without one, the index is published as it stands.

**Layouts.** The index starts in layout 0, and applying a revision puts it in a new one. `last_applied`
is the number of the revision that made a layout, or 0. Page numbers are only accepted in the
current layout. A revision can't be changed, so to correct one that hasn't been applied, upload the
next number from the same layout and apply that instead.

**Versions and layouts** are whole numbers below 2^53. Read them and send them back, since they
can't be worked out: a change raises one by a random step of up to a billion. No clock is used.
- Without a restore, an outdated one is always refused. Refusing one that a restore undid rests on
  chance: each time it's sent, the odds that it's the current one are at most one in a billion.
- There's room for at least 9 million changes to each heading. An edit, an undo or a move that
  would take a version to 2^53 gets 409 `conflict`, until that heading is deleted and added afresh.

**Ranges.** Every page of a range is looked up, and the range is split wherever the new pages have a
gap. An old page whose text now runs over several pages can be mapped to a range.

**Refusals** are JSON with an `error` and a `message`. These come with 409:

| `error` | What to do |
|-|-|
| `outdated_version`, `outdated_layout` | Read it again, and redo your change on the new copy. For an undo, see who deleted it this time |
| `outdated_draft` | Read a new draft from `GET /faults`, and check the index again |
| `missing_parent` | Choose a parent that still exists. For an undo, bring the parent back first |
| `bad_nesting` | Choose a parent that leaves no heading under itself or on a fourth level. For an undo, refile the parent higher up |
| `has_subheadings` | Delete or refile those first |
| `term_taken` | Edit the heading that has the term under that parent |
| `revision_taken`, `wrong_number` | Check `GET /page-maps`, since a colleague may have uploaded it |
| `unmapped_pages` | Remove the `pages` listed for each of its `headings` (which have `id`, `term` and `path`), or upload a fuller revision. For an undo, send it again with `drop_lost=true`, and then add the new numbers of the pages in `lost` |
| `faulty_references` | Mend the references in `missing` and `circular` |
| `conflict` | Stay within the quota that the message names |

## Limits
- A reference goes by name, so after a rename it leads to any heading that takes the old term.
- A late repeat of an addition, after a rename, makes a second heading, unless both requests had the
  same `Idempotency-Key` header. The service remembers each caller's keys for a day.
- After a restore, a late request to apply a revision applies whichever table now has that number.
- An undo names a deletion by id and version, so it can't tell apart two deletions of one version
  across a restore.
- A data file that's cut short after the service was killed can open with work missing.
- Japanese and Thai aren't in their dictionaries' order.

## What's proved
All of the proofs have these limits:
- They take the store's word that it saves rows, finds them and makes one change at a time. They
  don't cover a restore from a backup.
- They don't cover reading a request or writing its reply.
- "Accepted just if" means that the rule accepts those requests and no others. One may still be
  refused by a check in the next section, such as a quota, or be stopped by a panic or for lack of
  time or memory.

**Of every route,** including any that's added later:
- Every subheading stands under a heading that exists, never under itself and never below the third
  level.
- No edition has a reference to a missing heading or a circle of references, at any level.
- The layout changes only by a revision that was made from it and hasn't been applied. That same
  change marks the revision applied and moves every heading in the index, as described below. No
  revision is marked applied in any other way, and none is altered, removed or made unapplied.
- Revisions are numbered from 1 with no gaps, and the index never goes back to an earlier layout.
- A heading that changes, or comes back from the list of deleted ones, gets a higher version. A move
  raises the version of every heading in the index, and the layout's number.
- No heading is both in the index and on that list, which never has more than 100. A heading goes on
  it just as it was in the index, and isn't altered there.
- Every route but `GET /healthz` asks for a token.

**Of each kind of change.** These rules are proved of the change itself. That a route makes its own
change and no other is only tested: if the undo's route also edited a colleague's heading, with a
version that it had just read, no proof would notice. The compiler does make sure that a route can
change a heading only in one of these ways.
- **Edits.** A new heading is accepted just if it names the current layout, any parent exists, no
  heading would be under itself or on a fourth level, and its term is free under that parent. An
  edit or a refiling also has to name the heading's current version. The version and layout that are
  checked are the ones that the client sent. What's saved has every locator and reference that was
  sent, and no others. It has the parent that was sent, or the same one if an edit left that out.
- **Deletions.** One is accepted just if the client names the heading's current version, and it has
  no subheadings. It goes on the list as the latest, with its path, and the oldest is dropped just
  if the list was full.
- **Undos.** One is accepted just if the heading is on the list with the version that the client
  sent, any parent exists, it wouldn't be on a fourth level, its term is free there, and either the
  client sent `drop_lost=true` or no revision applied since lacked a row for one of its pages. It
  comes back with its id, parent, term and references, and leaves the list, so it comes back once
  for each deletion. It has the same locators, or after a move it cites all the pages that its old
  pages went to, and no others. `lost` has just the revisions that lacked some of its pages, oldest
  first, each with just those pages, as merged ranges in order.
- An edit, a deletion or an undo changes nothing else, not even another heading's version. One
  that's refused changes nothing.
- **Uploads.** A page map is accepted just if it lists no old page twice, and is either the next
  revision from the current layout or an exact repeat. A new one is saved unapplied, with just the
  rows that were sent, and nothing else changes.
- **Moves.** A revision from the current layout is applied just if it has every cited page. If it
  doesn't, nothing changes, and the refusal has just the headings that cite other pages, each with
  its path and just those pages. Once it's applied, a repeat succeeds and changes nothing. A move
  leaves the published edition and the deleted headings alone.
- **A moved heading** cites all the pages that its old pages went to, and no others. Each range is
  split at its gaps and nowhere else, and separate locators are never joined, though exact repeats
  become one. Its term, its parent and its references stay as they were. When it's an undo that
  moves a heading, the pages are proved, but how they're grouped into ranges is only tested.
- **A publication that names a draft** is refused, and changes nothing, unless the draft that the
  client sent is the hash of the very headings and layout that would be saved. That different
  editions have different hashes rests on SHA-256, and is only tested.
- **Publication** is otherwise refused just if a reference is missing its heading or is on a circle,
  and `missing` and `circular` have just those references. The search for them always ends, and
  never panics. A refusal changes nothing. What's published is the entries of all the headings in
  the index, each with its own path, and no others or extra ones. Publishing leaves the headings,
  the revisions and the layout alone.
- The routes that upload, apply and publish ask for an editor.

## What's checked as it runs
Each change to the store is refused if it goes over a quota, gives two headings under one parent the
same term, takes a version or a layout to 2^53, or is an indexer's and touches anything but
headings and the list of deleted ones. An edition is saved with levels in place of paths, and each
publication checks that those put every heading under its own parent. Each new heading's id is
checked against the list of deleted ones.

## What's only tested
- Reading and writing JSON, including a locator's text, and putting the proved answers in replies.
  That includes nesting an edition's `subheadings`.
- That `GET /faults` gives the draft of the index as it stands, and that any change to what would be
  published gives another.
- Which refusal is given when several apply.
- That what a restore undid is refused, and that what's current in the backup is current again.
- That data from before subheadings, or before versions and layouts took random steps, still opens
  with its copies current, and that data from before undos opens with an empty list. Data from
  before numbers went by value is listed in today's order, while its edition and its references keep
  theirs (src/upgrades.tests).
- That `GET /deleted` shows the latest first and names whoever deleted each, and that
  `GET /headings` leaves those out.
- How a term is tidied, that a tidy one stays as it is, and which terms are refused. The proofs
  about edits take that as given.
- The order of headings, references and faults, paging, and that a refusal lists nothing twice.
- The routes that only read, and that each of the others saves a valid request and nothing more.
  Generated sessions of edits, refilings, undos, moves, drafts, publications, power cuts and
  restores are compared with a plain model (src/main.tests).
- That a new heading never gets a deleted one's id, which keeps old copies from matching it.
- Which token is an editor's, and that the server turns away whoever a route doesn't ask for.
- Requests that arrive together, and that each kind of acknowledged write survives crashes and disk
  faults, in simulation.
- The built server with an index at its quotas, where a move or a publication takes up to about a
  second (test/largest.stet). That has one full page map. A thousand would take 1 GB of memory.
  With the longest paths too, a publication takes a few seconds, while other changes wait, and that
  one request may use up to 1 GiB (test/deepest.stet).
- An undo after many moves (test/missed_moves.stet). Each move that it missed takes 10 to 50 ms for
  every million pages that it cites, while other changes wait. If the revisions spread it over so
  many pages that this needs over 20 s or 1 GiB, the request is stopped and it stays on the list.
