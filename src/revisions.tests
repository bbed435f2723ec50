import tasks
import server/scenarios { Reply, kill, power_loss, start }
import ./scenes { add_heading, current_layout, person, refusal, shifted, with_server }

with scenarios

test "an editor uploads a revision, which everyone can read and nobody can replace" {
  with_server(() => {
    (ann, eve) = (person("ann"), person("eve"))
    sent = `{"from_layout":0,"pages":[{"old":1,"new":"1"},{"old":2,"new":"2-3"}]}`
    expect ann.put("/page-maps/1", sent).status() == 403
    expect eve.put("/page-maps/1", sent).status() == 201
    expect eve.put("/page-maps/1", sent).status() == 200
    expect refusal(person("flo").put("/page-maps/1", shifted(0, 1))) == "409 revision_taken"

    expect ann.get("/page-maps/1").body == sent
    expect ann.get("/page-maps/2").status() == 404
    listed = ann.get("/page-maps")
    expect listed.int_at("next_revision") == 2 and listed.int_at("revisions.0.revision") == 1
  })
}

test "a revision needs the next number, the current layout and one row for each old page" {
  with_server(() => {
    eve = person("eve")
    for number in [-1, 0, 2] {
      expect refusal(eve.put("/page-maps/{number}", shifted(0, 1))) == "409 wrong_number"
    }

    expect refusal(eve.put("/page-maps/1", shifted(1, 1))) == "409 outdated_layout"
    twice = `{"from_layout":0,"pages":[{"old":1,"new":1},{"old":1,"new":2}]}`
    expect refusal(eve.put("/page-maps/1", twice)) == "400 repeated_page"
    expect eve.get("/page-maps").int_at("revisions.size") == 0
  })
}

fn upload_shift(number: Int, from_layout: Int, shift: Int) {
  expect person("eve").put("/page-maps/{number}", shifted(from_layout, shift)).status() == 201
}

fn apply_as(name: Str, number: Int) -> Reply { person(name).post("/page-maps/{number}/apply", "") }

fn locators_of(heading: Str) -> Text { person("ann").get(heading).json_at("locators") }

fn applied_body(revision: Int, layout: Int, already_applied: Bool) -> Text {
  "\{\"revision\":{revision},\"layout\":{layout},\"already_applied\":{already_applied}}"
}

test "a revision moves the locators once, even if it's repeated after a crash or a later one" {
  with_server(() => {
    cats = add_heading("cats", ["1", "4-6"])
    upload_shift(1, from_layout: 0, shift: 2)
    expect apply_as("ann", 1).status() == 403 and apply_as("eve", 2).status() == 404
    applied = apply_as("eve", 1)
    first = current_layout()
    expect first > 0 and applied.body == applied_body(1, first, already_applied: false)

    kill()
    start([])
    expect apply_as("flo", 1).body == applied_body(1, first, already_applied: true)
    expect locators_of(cats) == `["3","6-8"]`

    upload_shift(2, from_layout: first, shift: 10)
    expect apply_as("eve", 2).status() == 200 and current_layout() > first
    expect person("eve").put("/page-maps/1", shifted(0, 2)).text_at("status") == "applied"
    expect apply_as("eve", 1).body == applied_body(1, current_layout(), already_applied: true)
    expect locators_of(cats) == `["13","16-18"]`
  })
}

test "of two revisions from one layout, only one is ever applied" {
  with_server(() => {
    cats = add_heading("cats", ["1"])
    for number in [1, 2] { upload_shift(number, from_layout: 0, shift: number) }
    (chosen, other) = each((1, 2), (2, 1))
    expect apply_as("eve", chosen).status() == 200
    expect refusal(apply_as("flo", other)) == "409 outdated_layout"
    expect locators_of(cats) == "[\"{1 + chosen}\"]"
    expect person("ann").get("/page-maps").text_at("revisions.{other - 1}.status") == "superseded"
  })
}

test "a revision that lacks a cited page moves nothing, and names the heading" {
  with_server(() => {
    (cats, dogs) = (add_heading("cats", ["1"]), add_heading("dogs", ["19-22", "30"]))
    upload_shift(1, from_layout: 0, shift: 1)
    refused = apply_as("eve", 1)
    expect refusal(refused) == "409 unmapped_pages" and refused.int_at("headings.size") == 1
    expect refused.text_at("headings.0.term") == "dogs"
    expect refused.json_at("headings.0.pages") == `["21-22","30"]`
    expect locators_of(cats) == `["1"]`

    expect person("ann").delete("{dogs}?version=1").status() == 204
    expect apply_as("eve", 1).status() == 200 and locators_of(cats) == `["2"]`
  })
}

test "a refusal lists every stranded heading once, each with its own pages" {
  with_server(() => {
    dogs = add_heading("dogs", ["20-23", "22-25"])
    _ = add_heading("cats", ["1-20"])
    ants = add_heading("ants", ["2", "21", "20000"])
    upload_shift(1, from_layout: 0, shift: 1)

    refused = apply_as("eve", 1)
    named = List.filled_by(refused.int_at("headings.size"), at => {
      path = "/headings/{refused.text_at("headings.{at}.id")}"
      (path, refused.text_at("headings.{at}.term"), refused.json_at("headings.{at}.pages"))
    })

    expect named == [(dogs, "dogs", `["21-25"]`), (ants, "ants", `["21","20000"]`)]
  })
}

test "a copy from before a move can't bring its page numbers back" {
  with_server(() => {
    (ann, cats) = (person("ann"), add_heading("cats", ["1"]))
    old_copy = ann.get(cats).body
    upload_shift(1, from_layout: 0, shift: 1)
    expect apply_as("eve", 1).status() == 200

    version = ann.get(cats).int_at("version")
    expect refusal(ann.put(cats, old_copy)) == "409 outdated_layout"
    expect refusal(ann.put(cats, old_copy.replace(`"version":1`, "\"version\":{version}")))
      == "409 outdated_layout"
    expect refusal(ann.put(cats, old_copy.replace(`"layout":0`, "\"layout\":{current_layout()}")))
      == "409 outdated_version"
    expect refusal(ann.post("/headings", `{"layout":0,"term":"dogs"}`)) == "409 outdated_layout"
    expect ann.put(cats, ann.get(cats).body).json_at("locators") == `["2"]`
  })
}

test "when two editors apply a revision during an edit, whatever is saved has moved once" {
  with_server(() => {
    cats = add_heading("cats", ["1"])
    edited = person("ann").get(cats).body.replace(`["1"]`, `["5"]`)
    upload_shift(1, from_layout: 0, shift: 1)
    (eve, flo, edit_reply) = simulate(only: [], () => {
      tasks.all(
        () => apply_as("eve", 1),
        () => apply_as("flo", 1),
        () => person("ann").put(cats, edited),
      )
    })

    expect [eve.json_at("already_applied"), flo.json_at("already_applied")].sorted()
      == ["false", "true"]
    expect (edit_reply.status(), locators_of(cats)) is (200, `["6"]`) | (409, `["2"]`)
  })
}

test "when two revisions are applied as a heading is added, one wins and moves all that's saved" {
  with_server(() => {
    cats = add_heading("cats", ["1"])
    for number in [1, 2] { upload_shift(number, from_layout: 0, shift: number) }
    (first, second, added) = simulate(only: [], () => {
      tasks.all(
        () => apply_as("eve", 1),
        () => apply_as("flo", 2),
        () => person("ann").post("/headings", `{"layout":0,"term":"dogs","locators":[5]}`),
      )
    })

    shift = person("ann").get("/page-maps").int_at("last_applied")
    expect (shift, first.status(), second.status()) is (1, 200, 409) | (2, 409, 200)
    expect locators_of(cats) == "[\"{1 + shift}\"]"
    if added.status() == 201 {
      expect locators_of("/headings/{added.text_at("id")}") == "[\"{5 + shift}\"]"
    } else {
      expect refusal(added) == "409 outdated_layout"
    }
  })
}

test "whatever fails as two editors upload one number, the one who was acknowledged has it" {
  with_server(() => {
    replies = simulate(() => {
      tasks.map_index(2, at => person(["eve", "flo"][at]).put("/page-maps/1", shifted(0, at)))
    })

    power_loss()
    start([])
    for at, reply in replies {
      if reply.end is :status(200) | :status(201) {
        expect person("ann").get("/page-maps/1").text_at("pages.0.new") == "{1 + at}"
      }
    }
  })
}

test "whatever fails during a move, all headings move or none, and a retry leaves them moved once" {
  with_server(() => {
    (cats, dogs) = (add_heading("cats", ["1"]), add_heading("dogs", ["2-3"]))
    upload_shift(1, from_layout: 0, shift: 1)
    replies = simulate(() => tasks.map_index(2, at => apply_as(["eve", "flo"][at], 1)))

    has_moved = person("ann").get("/page-maps").int_at("last_applied") == 1
    expect has_moved or not replies.any(reply => reply.end is :status(200))
    expect locators_of(cats) + locators_of(dogs)
      == if has_moved { `["2"]["3-4"]` } else { `["1"]["2-3"]` }

    expect apply_as("eve", 1).status() == 200
    expect locators_of(cats) + locators_of(dogs) == `["2"]["3-4"]`
  })
}

test "a move that would take the index over its quota is refused whole" {
  with_server(() => {
    eve = person("eve")
    first = add_heading("0", ["1"])
    for term in 1..=50 { _ = add_heading("{term}", ["1"]) }
    spread = `{"from_layout":0,"pages":[{"old":1,"new":"1-20000"}]}`
    expect eve.put("/page-maps/1", spread).status() == 201
    refused = apply_as("eve", 1)
    expect refused.status() == 409 and refused.text_at("message").contains("1,000,000 pages")
    expect locators_of(first) == `["1"]`
    expect eve.get("/page-maps").text_at("revisions.0.status") == "pending"
  })
}
