// How the index goes from one layout of the book to the next.
import error
import json { Json }
import ./nesting
import ./page_maps { PageMap }
import ./pages { Locator }
import ./paths { TermPath }
import ./stamps
import ./state { Entry, Heading, Layout, Revision, State }
import ./terms { Term }

// A heading that cites pages which a revision has no row for.
pub data Stranded is Json { id: Text, term: Term, path: TermPath, pages: List<Locator> }

// Refuses a revision that lacks some of these headings' pages.
pub data WouldStrand { headings: List<Stranded> }

pub type Outcome = applied | already_applied

// Moves every heading to the revision's layout, or else changes nothing.
pub fn apply(edit state: State, number: Int) -> Outcome {
  // Once a revision is applied, every later request for it succeeds and moves nothing.
  claim if (old state).revisions.row(number)?.is_applied == true {
    succeeds and result is :already_applied
  }

  claim if fails or result is not :applied { identical(state, old state) }
  claim if succeeds { state.revisions.row(number)?.is_applied == true }

  claim if succeeds and result is :applied {
    (old state).revisions.row(number) is some(revision)
      and revision.from_layout == (old state).layout.stamp
      and state.layout.revision == number
      and state.layout.stamp > (old state).layout.stamp
      and all_are_moved(revision.map, old state, state)
  }

  claim if fails WouldStrand { headings } {
    (old state).revisions.row(number) is some(revision)
      and names_stranded(revision.map, old state, headings)
  }

  // The published edition, the deleted headings and the other revisions stay as they were.
  claim identical(state.deleted, (old state).deleted)
  claim identical(state.editions, (old state).editions)
  claim state.last_edition == (old state).last_edition
  claim state.revisions.differs_only_at((old state).revisions, number)

  // A revision from the current layout is applied unless it lacks a page that's cited.
  claim if (old state).revisions.row(number) is some(revision)
      and not revision.is_applied
      and revision.from_layout == (old state).layout.stamp {
    if covers_index(revision.map, old state) {
      succeeds and result is :applied
    } else {
      fails WouldStrand(_)
    }
  }

  revision = error.found(state.revisions.get(number))
  if revision.is_applied { return :already_applied }
  check_is_current(state, revision.from_layout)
  if number <= state.layout.revision {
    panic("a revision's number is above that of the one that made its layout")
  }

  stranded = stranded_by(state, revision.map)
  if not stranded.is_empty() { fail WouldStrand { headings: stranded } }

  move_headings(edit state, revision.map)
  state.revisions.put(number, Revision { ..revision, is_applied: true })
  state.layout = Layout { stamp: stamps.after(state.layout.stamp), revision: number }
  :applied
}

spec fn covers_index(map: PageMap, state: State) -> Bool {
  every id: Text {
    if state.headings.row(id) is some(heading) { page_maps.covers(map, heading.entry.locators) }
  }
}

// Every heading is moved once, and none is added or lost.
pub spec fn all_are_moved(map: PageMap, before: State, after: State) -> Bool {
  every id: Text {
    is_heading_moved(map, before.headings.row(id), after.headings.row(id))
  }
}

// Only the heading's locators change, and its version, so that every earlier copy is outdated.
spec fn is_heading_moved(map: PageMap, before: Heading?, after: Heading?) -> Bool {
  was = before else return after is none
  now = after else return false
  page_maps.covers(map, was.entry.locators)
    and page_maps.is_moved(map, was.entry.locators, now.entry.locators)
    and page_maps.is_split_at_gaps(map, was.entry.locators, now.entry.locators)
    and now.entry.term == was.entry.term
    and now.entry.see == was.entry.see
    and now.parent == was.parent
    and now.version > was.version
}

fn move_headings(edit state: State, map: PageMap) {
  proved require covers_index(map, state)
  claim all_are_moved(map, old state, state)

  ids = state.headings.keys_in(:all)
  for done, id in ids {
    invariant every other: Text {
      if ids[..done].has(other) {
        is_heading_moved(map, (old state).headings.row(other), state.headings.row(other))
      } else {
        state.headings.row(other) == (old state).headings.row(other)
      }
    }

    Heading { entry, version, parent } = state.headings.get(id) else panic("the id was just listed")
    locators = page_maps.moved(map, entry.locators)
    state.put_heading(id, Heading {
      entry: Entry { ..entry, locators },
      version: stamps.after(version),
      parent,
    })
  }
}

// The list has each heading that cites a page which the map lacks, with those pages, and no other.
spec fn names_stranded(map: PageMap, state: State, stranded: [Stranded]) -> Bool {
  (every named in stranded {
    state.headings.row(named.id) is some(heading)
      and named.term == heading.entry.term
      and nesting.is_path_of(state, heading, named.path)
      and not named.pages.is_empty()
      and page_maps.lists_unmapped(map, heading.entry.locators, named.pages)
  })
    and (every id: Text {
      if state.headings.row(id) is some(heading) {
        page_maps.covers(map, heading.entry.locators) or any named in stranded { named.id == id }
      }
    })
}

fn stranded_by(state: State, map: PageMap) -> List<Stranded> {
  claim result.is_empty() == covers_index(map, state)
  claim names_stranded(map, state, result)

  var stranded = List<Stranded>()
  for row in state.headings.all() {
    heading = row.value()
    pages = page_maps.unmapped(map, heading.entry.locators)
    if not pages.is_empty() {
      path = nesting.path_of(state, heading)
      stranded.push(Stranded { id: row.key(), term: heading.entry.term, path, pages })
    }
  }

  stranded
}

// Refuses page numbers that were taken from any layout but the index's own.
pub fn check_is_current(state: State, layout: Int) {
  if layout != state.layout.stamp { fail outdated_layout(state) }
}

pub fn outdated_layout(state: State) -> error.Error {
  error.conflict("the index is in layout {state.layout.stamp}", code: "outdated_layout")
}
