import server/saved_state
import ./pages { Locator }
import ./paths { TermPath }
import ./state { empty_state, Heading, Revision }

fn is_within_quotas(state: State) -> Bool {
  var tx = saved_state.fake_tx("eve", Moment.epoch())
  guard(state, edit tx)
  tx.broken_rule is none
}

fn add(edit state: State, locators: List<Locator> = [], see: List<TermPath> = []) {
  term = "{state.headings.size()}"
  state.insert_heading(term, Heading { entry: Entry { term, locators, see }, version: 1 })
}

test "locators cover at most a million pages" {
  var state = empty_state()
  for _ in 0..50 { add(edit state, [Locator { first: 1, last: 20_000 }]) }
  expect is_within_quotas(state)
  add(edit state, [Locator { first: 1, last: 1 }])
  expect not is_within_quotas(state)
}

test "there are at most 50,000 references" {
  var state = empty_state()
  add(edit state, see: List.filled_by(50_000, at => TermPath(["{at}"])))
  expect is_within_quotas(state)
  add(edit state, see: [["0"]])
  expect not is_within_quotas(state)
}

test "there are at most 50,000 headings" {
  set_time_limit(120s)
  var state = empty_state()
  for _ in 0..50_000 { add(edit state) }
  expect is_within_quotas(state)
  add(edit state)
  expect not is_within_quotas(state)
}

test "there are at most 1,000 revisions" {
  var state = empty_state()
  for number in 1..=1001 {
    state.revisions.insert(number, Revision { from_layout: 0, map: Map() })
    expect is_within_quotas(state) == (number <= 1000)
  }
}
