// How the index goes from one layout of the book to the next.
import error
import ./state { Revision, State }

// Returns false if this very revision was already there, as when a request is repeated. One that's
// wrong isn't replaced: the editor uploads another, with the next number, from the same layout.
pub fn upload(edit state: State, number: Int, revision: Revision) -> Bool {
  claim if succeeds { state.revisions.row(number) == revision }
  claim if fails or not result { identical(state, old state) }

  if state.revisions.get(number) is some(earlier) {
    if earlier == revision { return false }
    fail error.conflict("a different page map has this number", code: "revision_taken")
  }

  if number != next_number(state) {
    fail error.conflict("the next revision is number {next_number(state)}", code: "wrong_number")
  }

  check_is_current(state, revision.from_layout)
  state.revisions.insert(number, revision)
  true
}

pub fn next_number(state: State) -> Int { state.revisions.size() + 1 }

// Refuses page numbers that were taken from any layout but the index's own.
pub fn check_is_current(state: State, layout: Int) {
  if layout != state.layout {
    fail error.conflict("the index is in layout {state.layout}", code: "outdated_layout")
  }
}
