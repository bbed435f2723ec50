// How headings stand under one another.
import error
import ./paths { max_levels, TermPath }
import ./state { Heading, State }
import ./terms { Term }

// This is none for a main heading, and for one that doesn't exist.
pub spec fn parent_of(state: State, id: Text?) -> Text? {
  state.headings.row(try id)?.parent else none
}

spec fn is_missing(state: State, parent: Text?) -> Bool {
  parent is some(id) and state.headings.row(id) is none
}

// Every parent exists, and the third step up from any heading finds none. So no heading is below
// the third level, or under itself, where the steps would never end.
pub spec fn is_sound(state: State) -> Bool {
  every id: Text {
    parent = parent_of(state, id)
    not is_missing(state, parent) and parent_of(state, parent_of(state, parent)) is none
  }
}

// The path has the terms of just the headings that this one stands under, and then its own.
pub spec fn is_path_of(state: State, heading: Heading, path: TermPath) -> Bool {
  term = heading.entry.term
  parent_id = heading.parent else return path == [term]
  parent = state.headings.row(parent_id) else return false
  top_id = parent.parent else return path == [parent.entry.term, term]
  top = state.headings.row(top_id) else return false
  top.parent is none and path == [top.entry.term, parent.entry.term, term]
}

// Paths aren't saved, so that renaming or refiling a heading changes no other.
pub fn path_of(state: State, heading: Heading) -> TermPath {
  claim is_path_of(state, heading, result)

  term = heading.entry.term
  (parent_term, above) = term_and_parent(state, heading.parent else return [term])
  (top_term, beyond) = term_and_parent(state, above else return [parent_term, term])
  if beyond is not none { panic("no heading is below the third level") }
  [top_term, parent_term, term]
}

// `get` would copy all of a big heading's locators, again for each of its subheadings.
fn term_and_parent(state: State, id: Str) -> (Term, Text?) {
  state.headings.read(id, it => (it.entry.term, it.parent)) else panic("every parent exists")
}

pub spec fn is_parent(state: State, id: Str) -> Bool {
  any other: Text { parent_of(state, other) == id }
}

pub fn has_subheadings(state: State, id: Str) -> Bool {
  claim result == is_parent(state, id)

  state.headings.count_by(it => it.parent, id) > 0
}

// The parent exists, and with this heading under it, no heading would be below the third level or
// under itself.
pub spec fn has_room(state: State, id: Str, parent: Text?) -> Bool {
  not is_missing(state, parent) and every other: Text { not is_too_deep(state, id, parent, other) }
}

// With `id` under `parent`, there would still be a heading three steps up from `other`.
spec fn is_too_deep(state: State, id: Str, parent: Text?, other: Text) -> Bool {
  first = parent_if_filed(state, id, parent, other)
  second = parent_if_filed(state, id, parent, first)
  parent_if_filed(state, id, parent, second) is not none
}

spec fn parent_if_filed(state: State, id: Str, parent: Text?, other: Text?) -> Text? {
  if other == id { parent } else { parent_of(state, other) }
}

// Refuses to put a new heading, or a saved one with all that stands under it, where it doesn't fit.
pub fn check_place(state: State, id: Str, parent: Text?) {
  claim if is_sound(state) { succeeds == has_room(state, id, parent) }

  parent_id = parent else return
  levels_above = state.headings.read(parent_id, it => path_of(state, it).size)
    else fail error.conflict("no heading has the id in `parent`", code: "missing_parent")

  // Under one of its own subheadings, a heading would take at least four levels by this count.
  if parent_id == id or levels_above + levels_from(state, id) > max_levels {
    proof if is_sound(state) { lowest_is_too_deep(state, id, parent_id) }
    fail error.conflict("no heading can be under itself or on a fourth level", code: "bad_nesting")
  }
}

// How many levels this heading and those under it take.
fn levels_from(state: State, id: Str) -> Int {
  claim 1 <= result <= 3
  claim (result >= 2) == is_parent(state, id)
  claim (result == 3) == any other: Text { parent_of(state, parent_of(state, other)) == id }

  subheadings = state.headings.all_with_key(it => it.parent, id).keys()
  if subheadings.is_empty() { return 1 }
  if subheadings.any(subheading => has_subheadings(state, subheading)) { 3 } else { 2 }
}

// The heading that wouldn't fit is the one that's filed, or one that's a level or two under it.
proof fn lowest_is_too_deep(state: State, id: Str, parent: Text) {
  require is_sound(state)

  spec above = parent_of(state, parent)
  claim if parent == id or parent_of(state, above) is not none {
    is_too_deep(state, id, parent, id)
  }

  claim every other: Text {
    if (above is not none and parent_of(state, other) == id)
        or parent_of(state, parent_of(state, other)) == id {
      is_too_deep(state, id, parent, other)
    }
  }
}
