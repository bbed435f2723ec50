// An indexer's changes to one heading. Each says which version of the heading it was made from, and
// which layout its page numbers are in, and is refused if either is outdated.
import error
import ./layouts
import ./stamps
import ./state { Entry, Heading, State }
import ./terms { Term }

pub fn add(edit state: State, id: Str, layout: Int, entry: Entry) -> Heading {
  claim succeeds == ((old state).layout.stamp == layout and is_free(old state, id, entry.term))
  claim if succeeds { result.entry == entry and state.headings.row(id) == result }
  claim if succeeds { (old state).headings.row(id) is none } else { identical(state, old state) }
  claim changes_only(old state, state, id)

  layouts.check_is_current(state, layout)
  heading = Heading { entry, version: 1 }
  check_term_is_free(state, id, entry.term)
  state.insert_heading(id, heading)
  heading
}

pub fn rewrite(edit state: State, id: Str, version: Int, layout: Int, entry: Entry) -> Heading {
  spec is_current =
    (old state).layout.stamp == layout and (old state).headings.row(id)?.version == version
  claim succeeds == (is_current and is_free(old state, id, entry.term))
  claim if succeeds { result.entry == entry and state.headings.row(id) == result }
  claim if succeeds { result.version > version } else { identical(state, old state) }
  claim changes_only(old state, state, id)

  layouts.check_is_current(state, layout)
  check_version(state, id, version)
  heading = Heading { entry, version: stamps.after(version) }
  check_term_is_free(state, id, entry.term)
  state.put_heading(id, heading)
  heading
}

pub fn remove(edit state: State, id: Str, version: Int) {
  claim succeeds == ((old state).headings.row(id)?.version == version)
  claim if succeeds { state.headings.row(id) is none } else { identical(state, old state) }
  claim changes_only(old state, state, id)

  check_version(state, id, version)
  state.remove_heading(id)
}

// No heading but the one with this id has the term.
spec fn is_free(state: State, id: Str, term: Term) -> Bool {
  every other: Text { other == id or state.headings.row(other)?.entry.term != term }
}

spec fn changes_only(before: State, after: State, id: Str) -> Bool {
  after.headings.differs_only_at(before.headings, id) and after.differs_only_in_headings(before)
}

// Ids are never used again, so a copy of a deleted heading can't match one that replaces it.
fn check_version(state: State, id: Str, version: Int) {
  if error.found(state.headings.get(id)).version != version {
    fail error.conflict("the heading has changed since you read it", code: "outdated_version")
  }
}

fn check_term_is_free(state: State, id: Str, term: Term) {
  claim succeeds == is_free(state, id, term)

  holder = state.headings.find(it => it.term, terms.sort_key(term))
  if holder is some((holder_id, _)) and holder_id != id {
    fail error.conflict("another heading has this term", code: "term_taken")
  }
}
