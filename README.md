# Shared Index Editor

An HTTP service where indexers edit one book's index together. Editors move its page numbers when
the book is laid out again, and publish it once its see-references are sound. NOTES.md has the open
questions, the rules and the smaller decisions.

## Running it
Each list is `name:token` pairs, separated by commas. Use long random tokens of your own.

    stet build
    export INDEXER_TOKENS=ann:example-token-for-ann EDITOR_TOKENS=eve:example-token-for-eve
    tmp/main

It listens on 127.0.0.1:8080 and saves in data/, unless you set `HOST`, `PORT` or `DATA`. To add or
remove someone, change a list and restart it. In another shell:

    ann() { curl "127.0.0.1:8080$@" -H 'Authorization: Bearer example-token-for-ann'; }
    eve() { curl "127.0.0.1:8080$@" -H 'Authorization: Bearer example-token-for-eve'; }

    ann /headings --json '{"layout": 0, "term": "felines", "see": ["cats"]}'
    eve /publication -X POST    # refused: felines refers to cats, which is missing
    ann /headings --json '{"layout": 0, "term": "cats", "locators": ["1-3"]}'
    eve /page-maps/1 -X PUT --json '{"from_layout": 0,
      "pages": [{"old": 1, "new": 1}, {"old": 2, "new": "2-3"}, {"old": 3, "new": 9}]}'
    eve /page-maps/1/apply -X POST
    eve /publication -X POST
    ann /publication            # cats is now on 1-3 and 9

## The API
| Route | Who | What it does |
|-|-|-|
| `GET /headings` | all | Lists headings alphabetically. It takes `limit`, `starting_at` (a term) and `cursor` (the last reply's `next`) |
| `GET /headings/:id` | all | Shows `id`, `version`, `layout`, `term`, `locators` and `see` |
| `POST /headings` | all | Adds one, from `layout`, `term` and any `locators` and `see` |
| `PUT /headings/:id` | all | Saves an edit. Send back the whole copy that you read, with its `version` and `layout` |
| `DELETE /headings/:id?version=N` | all | Deletes it |
| `GET /page-maps` | all | Shows the current `layout`, the `next_revision` and each revision's status |
| `GET /page-maps/:number` | all | Shows a revision's table |
| `PUT /page-maps/:number` | editors | Uploads the next revision, from `from_layout` and `pages` |
| `POST /page-maps/:number/apply` | editors | Moves every locator. A repeat gets 200 with `already_applied: true` |
| `GET /faults` | all | Lists the `missing` and `circular` references, as `{"heading", "see"}` pairs |
| `POST /publication` | editors | Publishes the index, or gets 409 with those lists |
| `GET /publication` | all | Shows the last edition |

"All" is everyone who has a token. Only `GET /healthz` needs none.

**Layouts.** The index starts in layout 0, and applying revision N puts it in layout N. Page numbers
are only accepted in the current layout. A revision can't be changed, so to correct one that hasn't
been applied, upload the next number from the same layout and apply that instead.

**Ranges.** Every page of a range is looked up, and the range is split wherever the new pages have a
gap. An old page whose text now runs over several pages can be mapped to a range.

**Refusals** are JSON with an `error` and a `message`. These come with 409:

| `error` | What to do |
|-|-|
| `outdated_version`, `outdated_layout` | Read it again, and redo your change on the new copy |
| `term_taken` | Edit the heading that has the term |
| `revision_taken`, `wrong_number` | Check `GET /page-maps`, since a colleague may have uploaded it |
| `unmapped_pages` | Remove the `pages` listed for each of its `headings`, or upload a fuller revision |
| `faulty_references` | Mend the references in `missing` and `circular` |
| `conflict` | Stay within the quota that the message names |

## What's proved
The proofs take the store's word that it saves rows and makes one change at a time. They start from
a request's values, so reading and writing JSON, and passing it to the proved code, is only tested.

- No edition has a reference to a missing heading or a circle of references, whichever route saves
  it. An edition has the entries of all the headings, and no others. A refusal changes nothing, and
  its `missing` list is exact.
- Applying a revision either changes nothing or moves every heading, which then cites all the pages
  that its old pages went to, and no others. A revision from the current layout is applied just if
  it has every cited page, unless the store then refuses the change, as it does over a quota.
- Once a revision has been applied, applying it again succeeds and changes nothing. No route can
  alter a revision, make it unapplied or take the index back to an earlier layout.
- An edit or a deletion is saved only if it names the heading's current version, and a new or edited
  heading only if it names the current layout. No route can change a heading without raising its
  version, and a move raises them all.

## What's checked as it runs
Each change to the store is refused if it goes over a quota, gives two headings one term, or is an
indexer's and touches anything but headings.

## What's only tested
- That `circular` lists just the references on a circle, and so that a sound index is never refused.
  It's compared with a slow, plain search on generated indexes.
- That an edit from a current copy is accepted, where a range is split, how terms are tidied, and
  the order of lists.
- Sign-in and roles, requests that arrive together, and crashes and disk faults, in simulation.
- The built server with an index at its quotas, where a move or a publication takes about half a
  second (test/largest.stet).
