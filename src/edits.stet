// An indexer's changes to one heading. Each says which version of the heading it was made from, and
// which layout its page numbers are in, and is refused if either is outdated.
import error
import ./layouts
import ./state { Entry, Heading, State }

pub fn add(edit state: State, id: Str, layout: Int, entry: Entry) -> Heading {
  claim if succeeds { (old state).layout == layout }
  claim if succeeds { result.entry == entry and state.headings.row(id) == result }
  claim state.headings.differs_only_at((old state).headings, id)
  claim if succeeds { (old state).headings.row(id) is none }

  layouts.check_is_current(state, layout)
  heading = Heading { entry, version: 1 }
  check_term_is_free(state, id, heading)
  state.headings.insert(id, heading)
  heading
}

pub fn rewrite(edit state: State, id: Str, version: Int, layout: Int, entry: Entry) -> Heading {
  claim if succeeds { (old state).layout == layout }
  claim if succeeds { (old state).headings.row(id)?.version == version }
  claim if succeeds { result.entry == entry and state.headings.row(id) == result }
  claim state.headings.differs_only_at((old state).headings, id)
  claim if fails { identical(state, old state) }

  layouts.check_is_current(state, layout)
  check_version(state, id, version)
  heading = Heading { entry, version: version + 1 }
  check_term_is_free(state, id, heading)
  state.headings.put(id, heading)
  heading
}

pub fn remove(edit state: State, id: Str, version: Int) {
  claim succeeds == ((old state).headings.row(id)?.version == version)
  claim if succeeds { state.headings.row(id) is none } else { identical(state, old state) }
  claim state.headings.differs_only_at((old state).headings, id)

  check_version(state, id, version)
  state.headings.remove(id)
}

// Ids are never used again, so a copy of a deleted heading can't match one that replaces it.
fn check_version(state: State, id: Str, version: Int) {
  if error.found(state.headings.get(id)).version != version {
    fail error.conflict("the heading has changed since you read it", code: "outdated_version")
  }
}

fn check_term_is_free(state: State, id: Str, heading: Heading) {
  if state.headings.has_conflict(id, heading) {
    fail error.conflict("another heading has this term", code: "term_taken")
  }
}
