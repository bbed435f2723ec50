// How the index goes from one layout of the book to the next.
import error
import json { Json }
import ./nesting
import ./page_maps { PageMap }
import ./pages { Locator, Page }
import ./paths { TermPath }
import ./stamps
import ./state { Entry, Heading, Layout, Revision, State }
import ./terms { Term }

// Returns false if this very revision was already there, as when a request is repeated. One that's
// wrong isn't replaced: the editor uploads another, with the next number, from the same layout.
pub fn upload(edit state: State, number: Int, from_layout: Int, map: PageMap) -> Bool {
  claim if succeeds {
    state.revisions.row(number) is some(saved)
      and saved.from_layout == from_layout
      and saved.map == map
  }

  claim if fails or not result { identical(state, old state) }

  // An upload only adds a revision that's waiting to be applied. It moves no heading.
  claim state.differs_only_in_revisions(old state)
  claim state.revisions.differs_only_at((old state).revisions, number)
  claim if succeeds and result { state.revisions.row(number)?.is_applied == false }

  // A repeat is accepted, and so is the next revision from the current layout. Nothing else is.
  claim if (old state).revisions.row(number) is some(earlier) {
    if earlier.from_layout == from_layout and earlier.map == map {
      succeeds and not result
    } else {
      fails
    }
  } else if number == (old state).revisions.count_in(:all) + 1
      and from_layout == (old state).layout.stamp {
    succeeds and result
  } else {
    fails
  }

  // A page map from an undone layout usually has the wrong number too, but another wouldn't help.
  if not has_been_in(state, from_layout) { check_is_current(state, from_layout) }

  if state.revisions.get(number) is some(earlier) {
    if earlier.from_layout == from_layout and earlier.map == map { return false }
    fail error.conflict("a different page map has this number", code: "revision_taken")
  }

  if number != next_number(state) {
    fail error.conflict("the next revision is number {next_number(state)}", code: "wrong_number")
  }

  check_is_current(state, from_layout)
  state.revisions.insert(number, Revision { from_layout, map })
  true
}

// Each earlier layout was left by a revision that was made from it.
fn has_been_in(state: State, layout: Int) -> Bool {
  if layout == state.layout.stamp { return true }
  for row in state.revisions.all() {
    if row.read(revision => revision.from_layout == layout) { return true }
  }

  false
}

pub fn next_number(state: State) -> Int { state.revisions.size() + 1 }

// A heading that cites pages which a revision has no row for.
pub data Stranded is Json { id: Text, term: Term, path: TermPath, pages: List<Locator> }

pub type Outcome = applied | already_applied | stranded(List<Stranded>)

// Moves every heading to the revision's layout, or else changes nothing.
pub fn apply(edit state: State, number: Int) -> Outcome {
  // Once a revision is applied, every later request for it succeeds and moves nothing.
  claim if (old state).revisions.row(number)?.is_applied == true {
    succeeds and result is :already_applied
  }

  claim if fails or result is not :applied { identical(state, old state) }
  claim if succeeds and result is not :stranded(_) {
    state.revisions.row(number)?.is_applied == true
  }

  claim if succeeds and result is :applied {
    (old state).revisions.row(number) is some(revision)
      and revision.from_layout == (old state).layout.stamp
      and state.layout.revision == number
      and state.layout.stamp > (old state).layout.stamp
      and all_are_moved(revision.map, old state, state)
  }

  claim if succeeds and result is :stranded(headings) {
    (old state).revisions.row(number) is some(revision)
      and names_stranded(revision.map, old state, headings)
  }

  // The published edition, the deleted headings and the other revisions stay as they were.
  claim identical(state.deleted, (old state).deleted)
  claim identical(state.editions, (old state).editions)
  claim state.last_edition == (old state).last_edition
  claim state.revisions.differs_only_at((old state).revisions, number)

  // A revision from the current layout is applied unless it lacks a page that's cited.
  claim if (old state).revisions.row(number) is some(revision)
      and not revision.is_applied
      and revision.from_layout == (old state).layout.stamp {
    succeeds and (result is :applied) == covers_index(revision.map, old state)
  }

  revision = error.found(state.revisions.get(number))
  if revision.is_applied { return :already_applied }
  check_is_current(state, revision.from_layout)
  if number <= state.layout.revision {
    panic("a revision's number is above that of the one that made its layout")
  }

  stranded = stranded_by(state, revision.map)
  if not stranded.is_empty() { return :stranded(stranded) }

  move_headings(edit state, revision.map)
  state.revisions.put(number, Revision { ..revision, is_applied: true })
  state.layout = Layout { stamp: stamps.after(state.layout.stamp), revision: number }
  :applied
}

spec fn covers_index(map: PageMap, state: State) -> Bool {
  every id: Text {
    if state.headings.row(id) is some(heading) { page_maps.covers(map, heading.entry.locators) }
  }
}

// Every heading is moved once, and none is added or lost.
pub spec fn all_are_moved(map: PageMap, before: State, after: State) -> Bool {
  every id: Text {
    is_moved(map, before.headings.row(id), after.headings.row(id))
  }
}

// Only the heading's locators change, and its version, so that every earlier copy is outdated.
spec fn is_moved(map: PageMap, before: Heading?, after: Heading?) -> Bool {
  was = before else return after is none
  now = after else return false
  page_maps.covers(map, was.entry.locators)
    and page_maps.is_moved(map, was.entry.locators, now.entry.locators)
    and page_maps.is_split_at_gaps(map, was.entry.locators, now.entry.locators)
    and now.entry.term == was.entry.term
    and now.entry.see == was.entry.see
    and now.parent == was.parent
    and now.version > was.version
}

fn move_headings(edit state: State, map: PageMap) {
  proved require covers_index(map, state)
  claim all_are_moved(map, old state, state)

  ids = state.headings.keys_in(:all)
  for done, id in ids {
    invariant every other: Text {
      if ids[..done].has(other) {
        is_moved(map, (old state).headings.row(other), state.headings.row(other))
      } else {
        state.headings.row(other) == (old state).headings.row(other)
      }
    }

    Heading { entry, version, parent } = state.headings.get(id) else panic("the id was just listed")
    locators = page_maps.moved(map, entry.locators)
    state.put_heading(id, Heading {
      entry: Entry { ..entry, locators },
      version: stamps.after(version),
      parent,
    })
  }
}

// The revisions after `since`, up to and including `last`, took one of the locators' pages to this
// one. Only those that were applied count.
spec fn leads_to(state: State, since: Int, last: Int, locators: [Locator], page: Int) -> Bool {
  decreases max(last - since, 0)

  if last <= since { return page_maps.cites(locators, page) }
  if state.revisions.row(last) is some(revision) and revision.is_applied {
    any earlier: Page {
      leads_to(state, since, last - 1, locators, earlier)
        and page_maps.sends(revision.map, earlier, page)
    }
  } else {
    leads_to(state, since, last - 1, locators, page)
  }
}

// This revision was applied, and has no row for a page that the locators had reached by then.
spec fn loses(state: State, since: Int, number: Int, locators: [Locator], page: Page) -> Bool {
  state.revisions.row(number) is some(revision)
    and revision.is_applied
    and leads_to(state, since, number - 1, locators, page)
    and not revision.map.has(page)
}

spec fn has_rows_for(state: State, since: Int, number: Int, locators: [Locator]) -> Bool {
  every page: Page { not loses(state, since, number, locators, page) }
}

pub spec fn can_be_moved_since(state: State, since: Int, locators: [Locator]) -> Bool {
  every number in since + 1..state.layout.revision + 1 {
    has_rows_for(state, since, number, locators)
  }
}

// `after` cites all the pages that those of `before` have gone to since then, and no others. With
// no move since, it has the very same locators.
pub spec fn is_moved_since(state: State, since: Int, before: [Locator], after: [Locator]) -> Bool {
  if since >= state.layout.revision { return after == before }
  every page: Int {
    page_maps.cites(after, page) == leads_to(state, since, state.layout.revision, before, page)
  }
}

// The pages of a deleted heading that a revision had no row for, as they were numbered before it.
pub data Loss is Json { revision: Int, pages: List<Locator> }

// `lost` has each revision after `since`, up to and including `last`, that lacked some of the
// locators' pages, with just those pages. The oldest is first, and there are no others.
pub spec fn names_lost(
  state: State,
  since: Int,
  last: Int,
  locators: [Locator],
  lost: [Loss],
) -> Bool {
  (every loss in lost {
    since < loss.revision <= last and is_loss(state, since, locators, loss)
  })
    and (every number in since + 1..last + 1 {
      has_rows_for(state, since, number, locators) or any loss in lost { loss.revision == number }
    })
    and (every at in 1..lost.size { lost[at - 1].revision < lost[at].revision })
}

spec fn is_loss(state: State, since: Int, locators: [Locator], loss: Loss) -> Bool {
  not loss.pages.is_empty() and page_maps.are_apart(loss.pages) and every page: Page {
    page_maps.cites(loss.pages, page) == loses(state, since, loss.revision, locators, page)
  }
}

// Takes a deleted heading's locators, from the layout that revision `since` made, through the moves
// that they missed, and says which pages were lost on the way. Revisions are applied in the order
// of their numbers.
pub fn moved_since(state: State, since: Int, locators: [Locator]) -> (List<Locator>, List<Loss>) {
  claim is_moved_since(state, since, locators, result.0)
  claim names_lost(state, since, state.layout.revision, locators, result.1)
  claim result.1.is_empty() == can_be_moved_since(state, since, locators)

  var current = copy locators, lost = List<Loss>()
  for number in since + 1..state.layout.revision + 1 {
    invariant every page: Int {
      page_maps.cites(current, page) == leads_to(state, since, number - 1, locators, page)
    }

    revision = state.revisions.get(number) else panic("revisions are numbered with no gaps")
    if not revision.is_applied { continue }
    pages = page_maps.unmapped(revision.map, current)
    if not pages.is_empty() { lost.push(Loss { revision: number, pages }) }
    current = page_maps.moved(revision.map, current)
  }

  (current, lost)
}

// The list has each heading that cites a page which the map lacks, with those pages, and no other.
spec fn names_stranded(map: PageMap, state: State, stranded: [Stranded]) -> Bool {
  (every named in stranded {
    state.headings.row(named.id) is some(heading)
      and named.term == heading.entry.term
      and nesting.is_path_of(state, heading, named.path)
      and not named.pages.is_empty()
      and page_maps.lists_unmapped(map, heading.entry.locators, named.pages)
  })
    and (every id: Text {
      if state.headings.row(id) is some(heading) {
        page_maps.covers(map, heading.entry.locators) or any named in stranded { named.id == id }
      }
    })
}

fn stranded_by(state: State, map: PageMap) -> List<Stranded> {
  claim result.is_empty() == covers_index(map, state)
  claim names_stranded(map, state, result)

  var stranded = List<Stranded>()
  for row in state.headings.all() {
    heading = row.value()
    pages = page_maps.unmapped(map, heading.entry.locators)
    if not pages.is_empty() {
      path = nesting.path_of(state, heading)
      stranded.push(Stranded { id: row.key(), term: heading.entry.term, path, pages })
    }
  }

  stranded
}

// Refuses page numbers that were taken from any layout but the index's own.
pub fn check_is_current(state: State, layout: Int) {
  if layout != state.layout.stamp {
    fail error.conflict("the index is in layout {state.layout.stamp}", code: "outdated_layout")
  }
}
