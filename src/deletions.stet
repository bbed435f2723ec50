// The list of the headings that were deleted most recently.
import ./nesting
import ./state { Deletion, Heading, State }

const max_listed = 100

// No heading is both in the index and on the list, and the list isn't too long.
pub spec fn is_sound(state: State) -> Bool {
  state.deleted.count_in(:all) <= 100 and every id: Text {
    state.headings.row(id) is none or state.deleted.row(id) is none
  }
}

// The list has this heading as it was, ahead of all the others. Those stay as they were, except
// that a full list loses its oldest.
pub spec fn is_recorded(before: State, after: State, id: Str, heading: Heading, by: Str) -> Bool {
  new = after.deleted.row(id) else return false
  count = before.deleted.count_in(:all)
  before.deleted.row(id) is none
    and new.heading == heading
    and new.last_applied == before.layout.revision
    and nesting.is_path_of(before, heading, new.path)
    and new.deleted_by == by
    and after.deleted.count_in(:all) == (if count < 100 { count + 1 } else { count })
    and every other: Text {
      if other != id {
        if after.deleted.row(other) is some(kept) {
          before.deleted.row(other) == kept and kept.number < new.number
        } else if before.deleted.row(other) is some(dropped) {
          count >= 100 and is_oldest(before, dropped)
        } else {
          true
        }
      }
    }
}

spec fn is_oldest(state: State, deletion: Deletion) -> Bool {
  every id: Text {
    if state.deleted.row(id) is some(other) { deletion.number <= other.number }
  }
}

// Puts a heading that's being deleted at the top of the list, and drops the oldest if it was full.
pub fn record(edit state: State, id: Str, heading: Heading, deleted_by: Str) {
  claim is_recorded(old state, state, id, heading, deleted_by)

  listed = oldest_first(state)
  latest = if listed.last() is some(latest_id) { number_of(state, latest_id) } else { 0 }
  path = nesting.path_of(state, heading)
  state.insert_deletion(id, Deletion {
    number: latest + 1,
    heading,
    last_applied: state.layout.revision,
    path,
    deleted_by,
  })

  if state.deleted.size() > max_listed { state.remove_deletion(listed[0]) }
}

fn oldest_first(state: State) -> List<Text> {
  claim every id: Text { result.has(id) == (state.deleted.row(id) is not none) }
  claim every id: Text {
    if state.deleted.row(id) is some(deletion) {
      state.deleted.row(result[0]) is some(first)
        and state.deleted.row(result[result.size - 1]) is some(last)
        and first.number <= deletion.number <= last.number
    }
  }

  state.deleted.all_by(it => it.number).keys()
}

fn number_of(state: State, id: Str) -> Int {
  state.deleted.read(id, it => it.number) else panic("the id was just listed")
}
