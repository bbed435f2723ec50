// How a revision of the page map is saved, to wait until an editor applies it.
import error
import ./layouts
import ./page_maps { PageMap }
import ./state { Revision, State }

// Returns false if this very revision was already there, as when a request is repeated. One that's
// wrong isn't replaced: the editor uploads another, with the next number, from the same layout.
pub fn upload(edit state: State, number: Int, from_layout: Int, map: PageMap) -> Bool {
  claim if succeeds {
    state.revisions.row(number) is some(saved)
      and saved.from_layout == from_layout
      and saved.map == map
  }

  claim if fails or not result { identical(state, old state) }

  // An upload only adds a revision that's waiting to be applied. It moves no heading.
  claim state.differs_only_in_revisions(old state)
  claim state.revisions.differs_only_at((old state).revisions, number)
  claim if succeeds and result { state.revisions.row(number)?.is_applied == false }

  // A repeat is accepted, and so is the next revision from the current layout. Nothing else is.
  claim if (old state).revisions.row(number) is some(earlier) {
    if earlier.from_layout == from_layout and earlier.map == map {
      succeeds and not result
    } else {
      fails
    }
  } else if number == (old state).revisions.count_in(:all) + 1
      and from_layout == (old state).layout.stamp {
    succeeds and result
  } else {
    fails
  }

  // This comes first, since a page map from a layout that a restore undid usually has the wrong
  // number too, and another number wouldn't help.
  if not has_been_in(state, from_layout) { fail layouts.outdated_layout(state) }

  if state.revisions.get(number) is some(earlier) {
    if earlier.from_layout == from_layout and earlier.map == map { return false }
    fail error.conflict("a different page map has this number", code: "revision_taken")
  }

  if number != next_number(state) {
    fail error.conflict("the next revision is number {next_number(state)}", code: "wrong_number")
  }

  layouts.check_is_current(state, from_layout)
  state.revisions.insert(number, Revision { from_layout, map })
  true
}

// Each earlier layout was left by a revision that was made from it.
fn has_been_in(state: State, layout: Int) -> Bool {
  if layout == state.layout.stamp { return true }
  for row in state.revisions.all() {
    if row.read(revision => revision.from_layout == layout) { return true }
  }

  false
}

pub fn next_number(state: State) -> Int { state.revisions.size() + 1 }
