// These tests break each rule that `State.rules` runs, on purpose. The routes never do, so nothing
// else would notice if a rule were weakened.
import ./access { editor_role, indexer_role }

fn revision(from_layout: Int) -> Revision { Revision { from_layout, map: Map() } }

fn heading(term: Term, version: Int) -> Heading {
  Heading { entry: Entry { term, locators: [], see: [] }, version }
}

// Returns whether the rules allow this edit of an index with a heading, a deleted one and a
// revision.
fn is_allowed(role: Int, make_edit: fn(edit State)) -> Bool {
  var before = State {}
  before.headings.insert("h", heading("cats", 2))
  before.deleted.insert("d", deletion_of(heading("emus", 5)))
  before.revisions.insert(1, revision(from_layout: 0))
  var after = copy before, tx = saved_state.fake_tx("ann", Moment.epoch(), role)
  make_edit(edit after)
  saved_state.run_rules(before, after, edit tx)
  tx.broken_rule is none
}

test "a heading that changes gets a higher version" {
  expect is_allowed(indexer_role, state => state.headings.put("h", heading("dogs", 3)))
  expect not is_allowed(indexer_role, state => state.headings.put("h", heading("dogs", each(1, 2))))
}

fn deletion_of(deleted: Heading, last_applied: Int = 0) -> Deletion {
  Deletion { number: 1, heading: deleted, last_applied, path: ["cats"], deleted_by: "ann" }
}

fn delete_as(edit state: State, listed: Deletion) {
  state.headings.remove("h")
  state.deleted.insert("h", listed)
}

test "a deleted heading is listed as it was, in the layout that it was in, and isn't altered" {
  cats = heading("cats", 2)
  expect is_allowed(indexer_role, state => delete_as(edit state, deletion_of(cats)))
  for wrong in [deletion_of(heading("cats", 1)), deletion_of(cats, last_applied: 1)] {
    expect not is_allowed(indexer_role, state => delete_as(edit state, wrong))
    expect not is_allowed(indexer_role, state => state.deleted.put("d", wrong))
  }
}

test "a heading comes back with a higher version" {
  version = each(4, 5, 6)
  expect (version > 5) == is_allowed(indexer_role, state => {
    state.deleted.remove("d")
    state.headings.insert("d", heading("emus", version))
  })
}

test "a revision can't be replaced or removed" {
  expect not is_allowed(editor_role, state => state.revisions.put(1, revision(from_layout: 5)))
  expect not is_allowed(editor_role, state => state.revisions.remove(1))
}

test "only an editor adds a revision" {
  role = each(indexer_role, editor_role)
  expect is_allowed(role, state => state.revisions.insert(2, revision(from_layout: 0)))
    == (role == editor_role)
}

fn mark_applied(edit state: State, number: Int) {
  state.revisions.put(number, Revision { ..revision(from_layout: 0), is_applied: true })
}

fn move_layout(edit state: State) {
  mark_applied(edit state, 1)
  state.layout = Layout { stamp: 70, revision: 1 }
}

test "the layout moves only when an editor applies a revision" {
  expect is_allowed(editor_role, state => move_layout(edit state))
  expect not is_allowed(indexer_role, state => move_layout(edit state))
  expect not is_allowed(editor_role, state => state.layout.revision = each(-1, 1, 2))
  expect not is_allowed(editor_role, state => state.layout.stamp = each(-1, 1, 2))
}

test "a new layout gets a higher stamp, and no stamp reaches 2^53" {
  stamp = each(-1, 0, (1 << 53) - 1, 1 << 53)
  fits = stamp == (1 << 53) - 1
  expect is_allowed(indexer_role, state => state.headings.put("h", heading("dogs", stamp))) == fits
  expect fits == is_allowed(editor_role, state => {
    move_layout(edit state)
    state.layout.stamp = stamp
  })
}

test "a revision, old or new, can't be marked applied unless the layout moves to it" {
  expect not is_allowed(editor_role, state => mark_applied(edit state, each(0, 1, 2)))
  expect not is_allowed(editor_role, state => {
    move_layout(edit state)
    mark_applied(edit state, 2)
  })
}

fn add_edition(edit state: State, see: List<TermPath>) {
  lines: List<Line> = [
    Line { level: 1, entry: Entry { term: "cats", locators: [], see: [] } },
    Line { level: 2, entry: Entry { term: "diet", locators: [], see } },
  ]
  state.editions.insert(1, Edition {
    layout: state.layout,
    published_by: "eve",
    published_at: Moment.epoch(),
    lines,
  })
}

test "an edition takes an editor, and has no faulty references" {
  faulty = TermPath(each(["cats", "diet"], ["diet"], ["dogs"]))
  expect is_allowed(editor_role, state => add_edition(edit state, []))
  expect is_allowed(editor_role, state => add_edition(edit state, [["cats"]]))
  expect not is_allowed(indexer_role, state => add_edition(edit state, []))
  expect not is_allowed(editor_role, state => add_edition(edit state, [faulty]))
}

pub fn empty_state() -> State { State {} }
