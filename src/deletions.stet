// The list of the headings that were deleted most recently.
import ./nesting
import ./state { Deletion, Heading, State }

pub const max_listed = 100

// Puts a heading that's being deleted at the top of the list, and drops the oldest if it was full.
pub fn record(edit state: State, id: Str, take heading: Heading, deleted_by: Str) {
  listed = state.deleted.all_by(it => it.number).keys()
  latest = if listed.last() is some(latest_id) { number_of(state, latest_id) } else { 0 }
  if listed.size >= max_listed { state.remove_deletion(listed[0]) }

  path = nesting.path_of(state, heading)
  state.insert_deletion(id, Deletion {
    number: latest + 1,
    heading,
    last_applied: state.layout.revision,
    path,
    deleted_by,
  })
}

fn number_of(state: State, id: Str) -> Int {
  state.deleted.read(id, it => it.number) else panic("the id was just listed")
}
