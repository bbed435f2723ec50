// An indexer's changes to one heading. One that's made from a copy says which version that was, and
// which layout its page numbers are in, and is refused if either is outdated.
import error
import ./catch_up { CaughtUp, Loss }
import ./deletions
import ./layouts
import ./nesting
import ./stamps
import ./state { Deletion, Entry, Heading, State, term_key }
import ./terms { Term }

pub fn add(edit state: State, id: Str, layout: Int, parent: Text?, entry: Entry) -> Heading {
  claim if nesting.is_sound(old state) {
    succeeds
      == ((old state).layout.stamp == layout
        and nesting.has_room(old state, id, parent)
        and is_free(old state, id, parent, entry.term))
  }

  claim if succeeds {
    result.entry == entry and result.parent == parent and state.headings.row(id) == result
  }

  claim if succeeds { (old state).headings.row(id) is none } else { identical(state, old state) }
  claim if succeeds { state.deleted.row(id) is none }
  claim changes_only(old state, state, id)

  if state.deleted.has(id) { panic("a new heading's id is new") }
  layouts.check_is_current(state, layout)
  nesting.check_place(state, id, parent)
  heading = Heading { entry, version: 1, parent }
  check_term_is_free(state, id, parent, entry.term)
  state.insert_heading(id, heading)
  heading
}

// With no `new_parent` the heading stays where it is, and with `some(none)` it's a main heading.
pub fn rewrite(
  edit state: State,
  id: Str,
  version: Int,
  layout: Int,
  new_parent: Text??,
  entry: Entry,
) -> Heading {
  spec is_current =
    (old state).layout.stamp == layout and (old state).headings.row(id)?.version == version
  spec place = new_parent else nesting.parent_of(old state, id)
  claim if nesting.is_sound(old state) {
    succeeds
      == (is_current
        and nesting.has_room(old state, id, place)
        and is_free(old state, id, place, entry.term))
  }

  claim if succeeds { is_current }
  claim if succeeds {
    result.entry == entry and result.parent == place and state.headings.row(id) == result
  }

  claim if succeeds { result.version > version } else { identical(state, old state) }
  claim changes_only(old state, state, id)

  layouts.check_is_current(state, layout)
  old_parent = current_heading(state, id, version).parent
  parent = new_parent else old_parent
  if parent != old_parent { nesting.check_place(state, id, parent) }
  heading = Heading { entry, version: stamps.after(version), parent }
  check_term_is_free(state, id, parent, entry.term)
  state.put_heading(id, heading)
  heading
}

pub fn remove(edit state: State, id: Str, version: Int, deleted_by: Str) {
  claim succeeds
    == ((old state).headings.row(id)?.version == version and not nesting.is_parent(old state, id))
  claim if succeeds { state.headings.row(id) is none } else { identical(state, old state) }
  claim if succeeds {
    (old state).headings.row(id) is some(was)
      and deletions.is_recorded(old state, state, id, was, deleted_by)
  }

  claim state.headings.differs_only_at((old state).headings, id)
  claim state.differs_only_in_headings_and_deleted(old state)

  heading = current_heading(state, id, version)
  if nesting.has_subheadings(state, id) {
    fail error.conflict("the heading still has subheadings", code: "has_subheadings")
  }

  deletions.record(edit state, id, heading, deleted_by)
  state.remove_heading(id)
}

pub data Undone { heading: Heading, lost: List<Loss> }

// Refuses an undo that would lose these pages, and wasn't asked to drop them.
pub data WouldLosePages { lost: List<Loss> } where not lost.is_empty()

// Puts back the heading that was deleted at this version. It gets a new one, so that a copy from
// before the deletion can't be saved, and a late repeat of the deletion or the undo is refused.
pub fn undo(edit state: State, id: Str, version: Int, drop_lost: Bool) -> Undone {
  claim if nesting.is_sound(old state) { succeeds == can_undo(old state, id, version, drop_lost) }
  claim if succeeds { is_brought_back(old state, id, version, result.heading) }

  // It drops no page unless it's asked to, and names every one that it drops or is refused for.
  claim if succeeds {
    (drop_lost or result.lost.is_empty()) and names_lost_pages(old state, id, version, result.lost)
  }

  claim if fails WouldLosePages { lost } {
    not drop_lost and names_lost_pages(old state, id, version, lost)
  }

  // It replaces no heading, and a second undo finds nothing to bring back.
  claim if succeeds {
    (old state).headings.row(id) is none
      and state.headings.row(id) == result.heading
      and state.deleted.row(id) is none
  } else {
    identical(state, old state)
  }

  claim state.headings.differs_only_at((old state).headings, id)
  claim state.deleted.differs_only_at((old state).deleted, id)
  claim state.differs_only_in_headings_and_deleted(old state)

  deletion = error.found(state.deleted.get(id))
  if deletion.heading.version != version {
    fail error.conflict("the list has another deletion of this heading", code: "outdated_version")
  }

  Heading { entry, parent, .. } = deletion.heading
  CaughtUp { locators, lost } = catch_up.moved_since(state, deletion.last_applied, entry.locators)
  if not lost.is_empty() and not drop_lost { fail WouldLosePages { lost } }

  // `check_place` would refuse this too, but in words about a field that an undo doesn't have.
  if parent is some(parent_id) and not state.headings.has(parent_id) {
    fail error.conflict("its parent has been deleted, so undo that first", code: "missing_parent")
  }

  nesting.check_place(state, id, parent)
  check_term_is_free(state, id, parent, entry.term)
  heading = Heading { entry: Entry { ..entry, locators }, version: stamps.after(version), parent }
  state.remove_deletion(id)
  state.insert_heading(id, heading)
  Undone { heading, lost }
}

spec fn can_undo(state: State, id: Str, version: Int, drop_lost: Bool) -> Bool {
  Deletion { heading, last_applied, .. } = state.deleted.row(id) else return false
  heading.version == version
    and (drop_lost or catch_up.can_be_moved_since(state, last_applied, heading.entry.locators))
    and nesting.has_room(state, id, heading.parent)
    and is_free(state, id, heading.parent, heading.entry.term)
}

// `back` is the heading that was deleted at this version, with a higher one and its pages moved.
spec fn is_brought_back(state: State, id: Str, version: Int, back: Heading) -> Bool {
  Deletion { heading, last_applied, .. } = state.deleted.row(id) else return false
  heading.version == version
    and back.version > version
    and back.parent == heading.parent
    and back.entry.term == heading.entry.term
    and back.entry.see == heading.entry.see
    and catch_up.is_moved_since(state, last_applied, heading.entry.locators, back.entry.locators)
}

// `lost` is just what the heading that was deleted at this version has lost since.
spec fn names_lost_pages(state: State, id: Str, version: Int, lost: [Loss]) -> Bool {
  Deletion { heading, last_applied, .. } = state.deleted.row(id) else return false
  heading.version == version
    and catch_up.names_lost(
      state, last_applied, state.layout.revision, heading.entry.locators, lost,
    )
}

// No heading but the one with this id has the term under this parent.
spec fn is_free(state: State, id: Str, parent: Text?, term: Term) -> Bool {
  every other: Text {
    if other != id and state.headings.row(other) is some(heading) {
      heading.parent != parent or heading.entry.term != term
    }
  }
}

spec fn changes_only(before: State, after: State, id: Str) -> Bool {
  after.headings.differs_only_at(before.headings, id) and after.differs_only_in_headings(before)
}

// No other heading ever gets its id, so a copy of a deleted one can't match one that replaces it.
fn current_heading(state: State, id: Str, version: Int) -> Heading {
  heading = error.found(state.headings.get(id))
  if heading.version != version {
    fail error.conflict("the heading has changed since you read it", code: "outdated_version")
  }

  heading
}

fn check_term_is_free(state: State, id: Str, parent: Text?, term: Term) {
  claim succeeds == is_free(state, id, parent, term)

  holder = state.headings.find(it => it.term, term_key(parent, term))
  if holder is some((holder_id, _)) and holder_id != id {
    fail error.conflict("another heading has this term", code: "term_taken")
  }
}
