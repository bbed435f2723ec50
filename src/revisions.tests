import tasks
import server/scenarios { Reply, kill, power_loss, start }
import ./scenes {
  add_heading, add_revision, copy_of, current_layout, delete_version, get, page_map, person,
  post_apply, post_heading, put_heading, put_revision, refusal, shifted, with_server,
}

with scenarios

test "an editor uploads a revision, which everyone can read and nobody can replace" {
  with_server(() => {
    sent = `{"from_layout":0,"pages":[{"old":1,"new":"1"},{"old":2,"new":"2-3"}]}`
    expect put_revision(1, sent, by: "ann").status() == 403
    expect put_revision(1, sent).status() == 201
    expect put_revision(1, sent).status() == 200
    expect refusal(put_revision(1, shifted(0, 1), by: "flo")) == "409 revision_taken"

    expect get("/page-maps/1").body == sent
    expect get("/page-maps/2").status() == 404
    listed = get("/page-maps")
    expect listed.int_at("next_revision") == 2 and listed.int_at("revisions.0.revision") == 1
  })
}

test "a revision needs the next number, the current layout and one row for each old page" {
  with_server(() => {
    for number in [-1, 0, 2] {
      expect refusal(put_revision(number, shifted(0, 1))) == "409 wrong_number"
    }

    expect refusal(put_revision(1, shifted(1, 1))) == "409 outdated_layout"
    twice = `{"from_layout":0,"pages":[{"old":1,"new":1},{"old":1,"new":2}]}`
    expect refusal(put_revision(1, twice)) == "400 repeated_page"
    expect person("eve").get("/page-maps").int_at("revisions.size") == 0
  })
}

fn locators_of(id: Str) -> Text { copy_of(id).json_at("locators") }

fn applied_body(revision: Int, layout: Int, already_applied: Bool) -> Text {
  "\{\"revision\":{revision},\"layout\":{layout},\"already_applied\":{already_applied}}"
}

test "a revision moves the locators once, even if it's repeated after a crash or a later one" {
  with_server(() => {
    cats = add_heading("cats", ["1", "4-6"])
    add_revision(1, shifted(0, 2))
    expect post_apply(1, by: "ann").status() == 403 and post_apply(2).status() == 404
    applied = post_apply(1)
    first = current_layout()
    expect first > 0 and applied.body == applied_body(1, first, already_applied: false)

    kill()
    start([])
    expect post_apply(1, by: "flo").body == applied_body(1, first, already_applied: true)
    expect locators_of(cats) == `["3","6-8"]`

    add_revision(2, shifted(first, 10))
    expect post_apply(2).status() == 200 and current_layout() > first
    expect put_revision(1, shifted(0, 2)).text_at("status") == "applied"
    expect post_apply(1).body == applied_body(1, current_layout(), already_applied: true)
    expect locators_of(cats) == `["13","16-18"]`
  })
}

test "of two revisions from one layout, only one is ever applied" {
  with_server(() => {
    cats = add_heading("cats", ["1"])
    for number in [1, 2] { add_revision(number, shifted(0, number)) }
    (chosen, other) = each((1, 2), (2, 1))
    expect post_apply(chosen).status() == 200
    expect refusal(post_apply(other, by: "flo")) == "409 outdated_layout"
    expect locators_of(cats) == "[\"{1 + chosen}\"]"
    expect get("/page-maps").text_at("revisions.{other - 1}.status") == "superseded"
  })
}

test "a revision that lacks a cited page moves nothing, and names the heading" {
  with_server(() => {
    (cats, dogs) = (add_heading("cats", ["1"]), add_heading("dogs", ["19-22", "30"]))
    add_revision(1, shifted(0, 1))
    refused = post_apply(1)
    expect refusal(refused) == "409 unmapped_pages" and refused.int_at("headings.size") == 1
    expect refused.text_at("headings.0.term") == "dogs"
    expect refused.json_at("headings.0.pages") == `["21-22","30"]`
    expect locators_of(cats) == `["1"]`

    expect delete_version(dogs, 1).status() == 204
    expect post_apply(1).status() == 200 and locators_of(cats) == `["2"]`
  })
}

test "a refusal lists every stranded heading once, each with its own pages" {
  with_server(() => {
    dogs = add_heading("dogs", ["20-23", "22-25"])
    _ = add_heading("cats", ["1-20"])
    ants = add_heading("ants", ["2", "21", "20000"])
    add_revision(1, shifted(0, 1))

    refused = post_apply(1)
    named = List.filled_by(refused.int_at("headings.size"), at => {
      id = refused.text_at("headings.{at}.id")
      (id, refused.text_at("headings.{at}.term"), refused.json_at("headings.{at}.pages"))
    })

    expect named == [(dogs, "dogs", `["21-25"]`), (ants, "ants", `["21","20000"]`)]
  })
}

test "a copy from before a move can't bring its page numbers back" {
  with_server(() => {
    cats = add_heading("cats", ["1"])
    old_copy = copy_of(cats).body
    add_revision(1, shifted(0, 1))
    expect post_apply(1).status() == 200

    version = copy_of(cats).int_at("version")
    expect refusal(put_heading(cats, old_copy)) == "409 outdated_layout"
    expect refusal(put_heading(cats, old_copy.replace(`"version":1`, "\"version\":{version}")))
      == "409 outdated_layout"
    relabeled = old_copy.replace(`"layout":0`, "\"layout\":{current_layout()}")
    expect refusal(put_heading(cats, relabeled)) == "409 outdated_version"
    expect refusal(post_heading("dogs")) == "409 outdated_layout"
    expect put_heading(cats, copy_of(cats).body).json_at("locators") == `["2"]`
  })
}

test "when two editors apply a revision during an edit, whatever is saved has moved once" {
  with_server(() => {
    cats = add_heading("cats", ["1"])
    edited = copy_of(cats).body.replace(`["1"]`, `["5"]`)
    add_revision(1, shifted(0, 1))
    (eve, flo, edit_reply) = simulate(only: [], () => {
      tasks.all(
        () => post_apply(1),
        () => post_apply(1, by: "flo"),
        () => put_heading(cats, edited),
      )
    })

    expect [eve.json_at("already_applied"), flo.json_at("already_applied")].sorted()
      == ["false", "true"]
    expect (edit_reply.status(), locators_of(cats)) is (200, `["6"]`) | (409, `["2"]`)
  })
}

test "when two revisions are applied as a heading is added, one wins and moves all that's saved" {
  with_server(() => {
    cats = add_heading("cats", ["1"])
    for number in [1, 2] { add_revision(number, shifted(0, number)) }
    (first, second, added) = simulate(only: [], () => {
      tasks.all(
        () => post_apply(1),
        () => post_apply(2, by: "flo"),
        () => person("ann").post("/headings", `{"layout":0,"term":"dogs","locators":[5]}`),
      )
    })

    shift = get("/page-maps").int_at("last_applied")
    expect (shift, first.status(), second.status()) is (1, 200, 409) | (2, 409, 200)
    expect locators_of(cats) == "[\"{1 + shift}\"]"
    if added.status() == 201 {
      expect locators_of(added.text_at("id")) == "[\"{5 + shift}\"]"
    } else {
      expect refusal(added) == "409 outdated_layout"
    }
  })
}

test "whatever fails as two editors upload one number, the one who was acknowledged has it" {
  with_server(() => {
    replies = simulate(() => {
      tasks.map_index(2, at => put_revision(1, shifted(0, at), by: ["eve", "flo"][at]))
    })

    power_loss()
    start([])
    for at, reply in replies {
      if reply.end is :status(200) | :status(201) {
        expect get("/page-maps/1").text_at("pages.0.new") == "{1 + at}"
      }
    }
  })
}

test "whatever fails during a move, all headings move or none, and a retry leaves them moved once" {
  with_server(() => {
    (cats, dogs) = (add_heading("cats", ["1"]), add_heading("dogs", ["2-3"]))
    add_revision(1, shifted(0, 1))
    replies = simulate(() => tasks.map_index(2, at => post_apply(1, by: ["eve", "flo"][at])))

    has_moved = get("/page-maps").int_at("last_applied") == 1
    expect has_moved or not replies.any(reply => reply.end is :status(200))
    expect locators_of(cats) + locators_of(dogs)
      == if has_moved { `["2"]["3-4"]` } else { `["1"]["2-3"]` }

    expect post_apply(1).status() == 200
    expect locators_of(cats) + locators_of(dogs) == `["2"]["3-4"]`
  })
}

test "a move that would take the index over its quota is refused whole" {
  with_server(() => {
    first = add_heading("0", ["1"])
    for term in 1..=50 { _ = add_heading("{term}", ["1"]) }
    add_revision(1, page_map(0, "1:1-20000"))
    refused = post_apply(1)
    expect refused.status() == 409 and refused.text_at("message").contains("1,000,000 pages")
    expect locators_of(first) == `["1"]`
    expect person("eve").get("/page-maps").text_at("revisions.0.status") == "pending"
  })
}
