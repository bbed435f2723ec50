# Shared Index Editor

This is an HTTP service where several people write one book's index together. It keeps them from
overwriting each other's work, moves the page numbers when the book is laid out again, and refuses
to publish an index whose references would leave a reader lost.

- A **heading** is a term that a reader looks up. It may have subheadings, to three levels in all.
- A **locator** is a page or a range of pages that a heading cites, such as `12` or `40-43`.
- A **reference**, or see-reference, sends the reader to another heading.
- A **layout** is one way in which the book's text falls on its pages. The index starts in layout 0.
- A **page map** is a table from old pages to new ones. It's uploaded as a numbered **revision**,
  and applying that **moves** the index to a new layout.
- An **edition** is the index as it was when it was published.

Indexers edit headings. Editors can do that too, and they alone upload revisions, apply them and
publish. NOTES.md has the rules that must always hold, and the finer points that aren't given here.

## Running it
Build the service, and start it with a list of indexers and a list of editors. Each list is
`name:token` pairs, separated by commas. Use long random tokens of your own.

    stet build
    export INDEXER_TOKENS=ann:example-token-for-ann EDITOR_TOKENS=eve:example-token-for-eve
    tmp/main

It listens on 127.0.0.1:8080 and saves in data/, unless you set `HOST`, `PORT` or `DATA`. To add or
remove someone, change a list and restart it. In another shell, write a small index, move its pages
and publish it:

    ann() { curl "127.0.0.1:8080$@" -H 'Authorization: Bearer example-token-for-ann'; }
    eve() { curl "127.0.0.1:8080$@" -H 'Authorization: Bearer example-token-for-eve'; }

    ann /headings --json '{"layout": 0, "term": "felines", "see": ["cats"]}'
    eve /publication -X POST    # refused: felines refers to cats, which is missing
    ann /headings --json '{"layout": 0, "term": "cats", "locators": ["1-3"]}'
    eve /page-maps/1 -X PUT --json '{"from_layout": 0,
      "pages": [{"old": 1, "new": 1}, {"old": 2, "new": "2-3"}, {"old": 3, "new": 9}]}'
    eve /page-maps/1/apply -X POST
    eve /publication -X POST
    ann /publication            # cats is now on 1-3 and 9

**To take a backup,** stop the service with Ctrl-C or SIGTERM, and wait for it to exit. Copy the
whole of data/ to a new folder, as with `cp -a data ../index-backup`, and start the service again.
Take one before an upgrade, since an earlier build may refuse data that a later one has saved.

**To restore it,** stop the service, replace data/ with a copy of the backup, and start the service.
Versions and layouts that the restore undid are then refused, so people have to read them again.

## The API
Every route needs a token, except `GET /healthz`.

| Route | Who | What it does |
|-|-|-|
| `GET /headings` | all | Lists a batch of headings in alphabetical order, each followed by its subheadings. It takes `limit`, `starting_at` (a main heading's term) and `cursor` (the last reply's `next`) |
| `GET /headings/:id` | all | Gives a copy of one, with `id`, `version`, `layout`, `parent`, `path`, `term`, `locators` and `see` |
| `POST /headings` | all | Adds one, from `layout`, `term` and any `parent`, `locators` and `see` |
| `PUT /headings/:id` | all | Saves an edit. Send back the whole copy that you read, with its `version` and `layout` |
| `DELETE /headings/:id?version=N` | all | Deletes it |
| `GET /deleted` | all | Lists the deleted `headings`, latest first. Each has its `id`, the `version` and `path` that it had, and `deleted_by` |
| `POST /deleted/:id/undo?version=N` | all | Puts one back, if N is its listed `version`, and gives a current copy. It may also have `drop_lost` in its query. It takes no body, and an id that isn't listed gets 404 |
| `GET /page-maps` | all | Shows the current `layout`, the revision that made it (`last_applied`, or 0), the `next_revision` and each revision's status |
| `GET /page-maps/:number` | all | Shows a revision's table |
| `PUT /page-maps/:number` | editors | Uploads the next revision, from `from_layout` and `pages` |
| `POST /page-maps/:number/apply` | editors | Moves every locator. A repeat gets 200 with `already_applied: true` |
| `GET /faults` | all | Lists the `missing` and `circular` references, as `{"heading", "see"}` pairs, and gives the `draft`, which names the index as it stands |
| `POST /publication` | editors | Publishes the index, or gets 409 with those lists. Add `?draft=D` to publish only what you checked |
| `GET /publication` | all | Shows the last edition, with its `layout` and `last_applied`. Its `headings` are the main ones, and every heading has `subheadings` |

**Versions and layouts** tell a current copy from an outdated one, and page numbers are only
accepted in the current layout. They're whole numbers below 2^53. Read them and send them back,
since they can't be worked out: a change raises one by a random step of up to a billion.

**Subheadings.** `parent` is the id of the heading that one stands under, or null for a main
heading, and `path` is the terms from its main heading down to itself. An edit with another `parent`
refiles the heading, with all that's under it. One that leaves `parent` out keeps the heading where
it is. An edit's `path` is ignored.

**References.** An item of `see` is a main heading's term, or a path of one to three terms, such as
`["cats", "diet"]`. Replies give a path of one term as the plain term, in `see` and in faults.

**Order.** A run of the digits 0 to 9 goes by its value, however long it is, so "Apollo 8" comes
before "Apollo 11". Roman numerals are just letters, so "Henry IX" comes before "Henry V". A comma
or a point ends a number, so "1,000" comes before "2", and "1.5" before "1.25".

**Page maps.** Every page of a range is looked up, and the range is split wherever the new pages
have a gap. An old page whose text now runs over several pages can be mapped to a range. A revision
can't be changed, so to correct one that hasn't been applied, upload the next number from the same
layout and apply that instead.

**Undos.** The list of deleted headings holds 100, and one more deletion drops the oldest for good.
A heading comes back with its id, parent, term, locators and references, and a new version. If
revisions have been applied meanwhile, its locators are moved by each in turn. One that can't go
back gets 409, and stays on the list.

If any of those revisions had no row for some of its pages, the undo gets `unmapped_pages`, with
`lost`. That has a `{"revision", "pages"}` for each such revision, oldest first, whose `pages` are
merged ranges, numbered as they were just before it. With `drop_lost=true` the undo goes on without
those pages, even if that leaves no locators, though the other refusals still apply. Its 200 has a
current copy and that list, as `{"heading", "lost"}`, even if nothing was lost. `drop_lost=false` is
an ordinary undo, and any other value gets 400.

**Drafts.** Read `draft` before you check the index, and name it when you publish. If the edition's
headings or layout would then differ, you get `outdated_draft`, ahead of any faults. Uploads,
publications and restarts don't outdate a draft. It's an opaque text that's safe in a URL. Without
one, the index is published as it stands.

**Refusals** change nothing, and are JSON with an `error` and a `message`. These come with 409:

| `error` | What to do |
|-|-|
| `outdated_version`, `outdated_layout` | Read it again, and redo your change on the new copy. For an undo, see who deleted it this time |
| `outdated_draft` | Read a new draft from `GET /faults`, and check the index again |
| `missing_parent` | Choose a parent that still exists. For an undo, bring the parent back first |
| `bad_nesting` | Choose a parent that leaves no heading under itself or on a fourth level. For an undo, refile the parent higher up |
| `has_subheadings` | Delete or refile those first |
| `term_taken` | Edit the heading that has the term under that parent |
| `revision_taken`, `wrong_number` | Check `GET /page-maps`, since a colleague may have uploaded it |
| `unmapped_pages` | Remove the `pages` listed for each of its `headings` (which have `id`, `term` and `path`), or upload a fuller revision. For an undo, send it again with `drop_lost=true`, and then add the new numbers of the pages in `lost` |
| `faulty_references` | Mend the references in `missing` and `circular` |
| `conflict` | Stay within the quota that the message names |

## Limits
- A reference goes by name, so after a rename it leads to any heading that takes the old term.
- A late repeat of an addition, after a rename, makes a second heading, unless both requests had the
  same `Idempotency-Key` header. The service remembers each caller's keys for a day.
- After a restore, a late request to apply a revision applies whichever table now has that number.
- An undo names a deletion by id and version, so it can't tell apart two deletions of one version
  across a restore.
- A data file that's cut short after the service was killed can open with work missing.
- Japanese and Thai aren't in their dictionaries' order.
- Refusing a version or a layout that a restore undid rests on chance. Each time it's sent, the odds
  that it's the current one are at most one in a billion.
- There's room for at least 9 million changes to each heading. An edit, an undo or a move that would
  take a version to 2^53 gets 409 `conflict`, until that heading is deleted and added afresh.
- At the quotas in NOTES.md, a move or a publication takes about a second, while other changes wait.
  With the longest paths too, a publication takes a few seconds and may use up to 1 GiB. A thousand
  full page maps would take 1 GB of memory.
- An undo takes 10 to 50 ms for each move that it missed and each million pages that it cites, while
  other changes wait. If it needs over 20 s or 1 GiB, it's stopped and the heading stays deleted.

## What's proved
`stet prove` proves the rules below. The proofs trust the store to save rows, find them and make one
change at a time, and they don't cover a restore, reading a request or writing its reply. A change
that these rules accept may still fail a check in the next section, such as a quota, or be stopped
by a panic or for lack of time or memory.

**These hold for every route,** including any that's added later:
- No edition has a reference to a missing heading, or a circle of references.
- Every subheading stands under a heading that exists, never under itself or below the third level.
- The layout changes only by applying a revision that was made from it, and that same change moves
  every heading in the index. No revision is applied twice, altered or removed.
- A heading that changes, moves or comes back gets a higher version.
- No heading is both in the index and on the list of deleted ones, which keeps each just as it was.
- Every route but `GET /healthz` asks for a token.

**These hold for each kind of change:**
- An addition or an edit is accepted only if the client named the current layout, and an edit or a
  deletion only if they named the current version. What's saved has just the locators and references
  that were sent. No other heading in the index changes, and a refusal changes nothing.
- A revision is saved with just the rows that were sent. One from the current layout is applied if
  it has every cited page, and otherwise the refusal names just the headings and pages at fault.
  Once it's applied, a repeat succeeds and changes nothing.
- A moved heading cites all the pages that its old pages went to, and no others. Each range is split
  at its gaps and nowhere else.
- An undo brings back the listed version that the client named, just once, citing the pages that its
  old ones have gone to. It drops no page unless it's asked to, and `lost` has just the lost pages.
- A publication that names a draft is refused unless that's the hash of what would be saved.
- A publication is otherwise refused exactly when references are missing or circular, and names just
  those. A new edition has all the headings in the index, each with its own path, and no others.
- The routes that upload, apply and publish ask for an editor.

## What's checked as it runs
A change is refused if it goes over a quota, gives two headings under one parent the same term, or
takes a version or a layout to 2^53. An indexer's change may touch only headings and the list of
deleted ones. Each publication checks that every heading is saved under its own parent.

## What's only tested
`stet test --scripts` runs the tests. They cover the following, none of which is proved.
- Each route reads and writes the right JSON, gives the right refusal when several apply, and makes
  its own change and no other. Generated sessions are compared with a plain model (src/main.tests).
- Terms are tidied and put in order, and lists come in batches. The proofs take tidying as given.
- An undo groups its pages into the right ranges, and a new heading never gets a deleted one's id.
- `GET /faults` gives the current draft, and different editions have different drafts, which rests
  on SHA-256.
- A token gets the right role, and the server turns away whoever a route doesn't ask for.
- In simulation, requests that arrive together keep the rules, acknowledged work survives crashes
  and disk faults, and versions and layouts that a restore undid are refused.
- Data that earlier builds saved still opens (src/upgrades.tests).
- The built server copes with an index at its quotas, though with just one full page map, and with
  an undo after many moves (the scripts in test/).
