// These tests break each rule in `State.rules` on purpose. The routes never do, so nothing else
// would notice if a rule were weakened.

fn heading(term: Term, version: Int) -> Heading {
  Heading { entry: Entry { term, locators: [], see: [] }, version }
}

// Returns whether the rules allow this edit of an index that has one heading.
fn is_allowed(make_edit: fn(edit State)) -> Bool {
  var before = State {}
  before.headings.insert("h", heading("cats", 2))
  var after = copy before, tx = saved_state.fake_tx("ann", Moment.epoch())
  make_edit(edit after)
  saved_state.run_rules(before, after, edit tx)
  tx.broken_rule is none
}

test "a heading that changes gets a higher version" {
  expect is_allowed(state => state.headings.put("h", heading("dogs", 3)))
  expect not is_allowed(state => state.headings.put("h", heading("dogs", each(1, 2))))
}
