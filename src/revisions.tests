import server/scenarios
import ./scenes { person, refusal, shifted, with_server }

with scenarios

test "an editor uploads a revision, which everyone can read and nobody can replace" {
  with_server(() => {
    (ann, eve) = (person("ann"), person("eve"))
    sent = `{"from_layout":0,"pages":[{"old":1,"new":"1"},{"old":2,"new":"2-3"}]}`
    expect ann.put("/page-maps/1", sent).status() == 403
    expect eve.put("/page-maps/1", sent).status() == 201
    expect eve.put("/page-maps/1", sent).status() == 200
    expect refusal(person("flo").put("/page-maps/1", shifted(0, 1))) == "409 revision_taken"

    expect ann.get("/page-maps/1").body == sent
    expect ann.get("/page-maps/2").status() == 404
    listed = ann.get("/page-maps")
    expect listed.int_at("next_revision") == 2 and listed.int_at("revisions.0.revision") == 1
  })
}

test "a revision needs the next number, the current layout and one row for each old page" {
  with_server(() => {
    eve = person("eve")
    for number in [-1, 0, 2] {
      expect refusal(eve.put("/page-maps/{number}", shifted(0, 1))) == "409 wrong_number"
    }

    expect refusal(eve.put("/page-maps/1", shifted(1, 1))) == "409 outdated_layout"
    twice = `{"from_layout":0,"pages":[{"old":1,"new":1},{"old":1,"new":2}]}`
    expect refusal(eve.put("/page-maps/1", twice)) == "400 repeated_page"
    expect eve.get("/page-maps").int_at("revisions.size") == 0
  })
}
