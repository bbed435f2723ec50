import tasks
import server/scenarios { Reply, anonymous, kill, power_loss, start }
import ./scenes {
  Sample, add_heading, add_revision, add_sample, copy_of, current_layout, delete_copy,
  delete_version, fields_in, get, move_pages, page_map, paths_in, person, post_apply, post_heading,
  post_publication, post_undo, put_heading, refile, refusal, remove_heading, save_with, shifted,
  with_server,
}

with scenarios

// Fish has to go first, since it stands under diet.
fn remove_diet(ids: Sample) {
  for id in [ids.fish, ids.diet] { remove_heading(id) }
}

// It's 1 for a heading that isn't on the list.
fn listed_version(id: Str) -> Int {
  listed = person("eve").get("/deleted")
  at = fields_in<Text>(listed, "id").find(id) else return 1
  listed.int_at("headings.{at}.version")
}

fn undo_listed(id: Str, query: Str = "") -> Reply {
  post_undo(id, listed_version(id), query: query)
}

fn undo_dropping(id: Str) -> Reply { undo_listed(id, query: "drop_lost=true") }

test "a deleted heading is listed with who deleted it, and is in no listing or new edition" {
  with_server(() => {
    ids = add_sample()
    expect get("/deleted").body == `{"headings":[]}`
    expect delete_version(ids.dogs, 1).status() == 204
    expect get("/deleted").body
      == "\{\"headings\":[\{\"id\":\"{ids.dogs}\","
        + `"version":1,"path":["dogs"],"deleted_by":"ann"}]}`

    expect paths_in(get("/headings")) == ["cats", "cats/diet", "cats/diet/fish"]
    expect copy_of(ids.dogs).status() == 404
    refused = post_publication()
    expect refused.status() == 409
    expect refused.json_at("missing") == `[{"heading":["cats","diet"],"see":"dogs"}]`

    remove_diet(ids)
    expect get("/deleted").text_at("headings.0.deleted_by") == "bo"
    expect post_publication().status() == 201
    expect get("/publication").json_at("headings")
      == `[{"term":"cats","locators":["1"],"see":[],"subheadings":[]}]`
  })
}

// Returns why the undo was refused, and expects that nothing changed.
fn refusal_to_undo(id: Str) -> Text {
  before = (get("/headings").body, get("/deleted").body)
  refused = undo_listed(id)
  expect (get("/headings").body, get("/deleted").body) == before
  "{refusal(refused)}: {refused.text_at("message")}"
}

test "a colleague undoes a deletion, just once, and gets a current copy" {
  with_server(() => {
    ids = add_sample()
    expect delete_version(ids.dogs, 1).status() == 204
    back = undo_listed(ids.dogs)
    expect back.status() == 200 and back.text_at("id") == ids.dogs
    expect back.json_at("parent") == "null" and back.json_at("locators") == `["2"]`
    expect back.body == copy_of(ids.dogs).body

    expect paths_in(get("/deleted")).is_empty()
    expect post_publication().status() == 201
    expect undo_listed(ids.dogs).status() == 404
    expect save_with(back, "locators", `["2","3"]`).status() == 200
  })
}

test "a copy from before a deletion is outdated after the undo" {
  with_server(() => {
    held = copy_of(add_sample().dogs)
    expect delete_copy(held).status() == 204 and undo_listed(held.text_at("id")).status() == 200
    expect refusal(delete_copy(held)) == "409 outdated_version"
    expect refusal(save_with(held, "locators", "[]")) == "409 outdated_version"
  })
}

test "a late undo doesn't take back a colleague's later deletion" {
  with_server(() => {
    (ann, dogs) = (person("ann"), copy_of(add_sample().dogs))
    (id, first) = (dogs.text_at("id"), dogs.int_at("version"))
    route = "/deleted/{id}/undo"
    expect delete_copy(dogs).status() == 204
    expect ann.post("{route}?version={first}", "").status() == 200
    expect ann.post("{route}?version={first}", "").status() == 404

    again = copy_of(id)
    expect delete_copy(again).status() == 204
    for query in ["", "&drop_lost=true"] {
      expect refusal(ann.post("{route}?version={first}{query}", "")) == "409 outdated_version"
    }

    for query in ["", "?version=", "?version=x", "?drop_lost=true"] {
      expect ann.post("{route}{query}", "").status() == 400
    }

    second = get("/deleted").int_at("headings.0.version")
    expect paths_in(get("/deleted")) == ["dogs"] and second == again.int_at("version")
    expect ann.post("{route}?version={second}", "").status() == 200
  })
}

test "a refused deletion isn't listed, the latest comes first, and a branch comes back from its top" {
  with_server(() => {
    ids = add_sample()
    expect refusal(delete_copy(copy_of(ids.cats))) == "409 has_subheadings"
    expect paths_in(get("/deleted")).is_empty() and undo_listed(ids.cats).status() == 404

    remove_diet(ids)
    remove_heading(ids.cats)
    expect paths_in(get("/deleted")) == ["cats", "cats/diet", "cats/diet/fish"]
    expect refusal_to_undo(ids.diet)
      == "409 missing_parent: its parent has been deleted, so undo that first"

    expect undo_listed(ids.cats).status() == 200
    diet = undo_listed(ids.diet)
    expect diet.text_at("parent") == ids.cats and diet.json_at("locators") == `["10-12","20"]`
    expect diet.json_at("see") == `["dogs"]`
  })
}

test "the list keeps the path that a heading had, and an undo follows its renamed parent" {
  with_server(() => {
    ids = add_sample()
    remove_diet(ids)
    renamed = save_with(copy_of(ids.cats), "term", `"felines"`)
    expect paths_in(get("/deleted")) == ["cats/diet", "cats/diet/fish"]
    expect undo_listed(ids.diet).json_at("path") == `["felines","diet"]`
    expect copy_of(ids.cats).body == renamed.body
  })
}

test "a heading can't come back while another has its term" {
  with_server(() => {
    ids = add_sample()
    remove_heading(ids.dogs)
    successor = post_heading("dogs", ["7"])
    expect successor.status() == 201
    expect refusal_to_undo(ids.dogs) == "409 term_taken: another heading has this term"

    expect save_with(successor, "term", `"hounds"`).status() == 200
    expect undo_listed(ids.dogs).status() == 200
    expect paths_in(get("/headings")) == ["cats", "cats/diet", "cats/diet/fish", "dogs", "hounds"]
    expect copy_of(ids.dogs).json_at("locators") == `["2"]`
    expect copy_of(successor.text_at("id")).json_at("locators") == `["7"]`
  })
}

test "a heading can't come back on a fourth level" {
  with_server(() => {
    ids = add_sample()
    remove_diet(ids)
    expect refile(copy_of(ids.cats), add_heading("foes", parent: ids.dogs)).status() == 200
    expect refusal_to_undo(ids.diet).starts_with("409 bad_nesting")

    expect refile(copy_of(ids.cats), ids.dogs).status() == 200
    expect undo_listed(ids.diet).json_at("path") == `["dogs","cats","diet"]`
  })
}

test "a deleted heading is outside the quotas, and can't come back over one" {
  with_server(() => {
    ids = List.filled_by(50, at => add_heading("h{at}", ["1-20000"]))
    remove_heading(ids[0])
    cats = add_heading("cats", ["1"])
    expect refusal_to_undo(ids[0])
      == "409 conflict: the index's locators can cover at most 1,000,000 pages in all"

    remove_heading(cats)
    expect undo_listed(ids[0]).status() == 200
  })
}

test "a heading comes back moved once by each revision that it missed, and by no other" {
  with_server(() => {
    (cats, _) = (add_heading("cats", ["1"]), add_heading("dogs", ["2"]))
    diet = add_heading("diet", ["10-12"], see: ["dogs"], parent: cats)
    move_pages(1, shifted(0, 1))
    add_revision(2, shifted(current_layout(), 50))  // This one is superseded.
    add_revision(3, shifted(current_layout(), 2))
    remove_heading(diet)
    expect post_apply(3).status() == 200

    move_pages(4, page_map(current_layout(), "4:4 5:5 13:7-8 14:9 15:18"))
    add_revision(5, shifted(current_layout(), 50))  // And this one is still waiting.

    back = undo_listed(diet)
    expect back.json_at("locators") == `["7-9","18"]` and back.int_at("layout") == current_layout()
    expect post_apply(4).status() == 200
    remove_heading(diet)
    expect undo_listed(diet).json_at("locators") == `["7-9","18"]`
  })
}

test "a deleted heading doesn't hold up a revision, and its undo is refused if that lacks its page" {
  with_server(() => {
    emus = add_heading("emus", ["3", "19-22"])
    remove_heading(emus)
    move_pages(1, shifted(0, 1))
    expect refusal_to_undo(emus)
      == "409 unmapped_pages: revision 1 was applied since the deletion, and has no row for its page 21"
  })
}

test "an undo names the pages that a revision lacked, and goes on without them if it's asked to" {
  with_server(() => {
    ids = add_sample()
    remove_diet(ids)
    move_pages(1, page_map(0, "1:1 2:2 10:20 11:21 20:30"))

    lost = `[{"revision":1,"pages":["12"]}]`
    for query in ["", "drop_lost=false"] {
      refused = undo_listed(ids.diet, query: query)
      expect refusal(refused) == "409 unmapped_pages" and refused.json_at("lost") == lost
    }

    for value in ["yes", "", "1", "0", "on", "TRUE"] {
      expect undo_listed(ids.diet, query: "drop_lost={value}").status() == 400
    }

    expect paths_in(get("/deleted")) == ["cats/diet", "cats/diet/fish"]
    back = undo_dropping(ids.diet)
    expect back.status() == 200 and back.json_at("lost") == lost
    expect back.json_at("heading.locators") == `["20-21","30"]`
    expect back.json_at("heading.see") == `["dogs"]`
    expect put_heading(ids.diet, back.json_at("heading")).status() == 200

    fish = undo_listed(ids.fish, query: "drop_lost=false")
    expect fish.status() == 200 and fish.json_at("locators") == `["21"]`
  })
}

test "lost pages are numbered as they were before each revision, and may be all that a heading had" {
  with_server(() => {
    ids = add_sample()
    remove_diet(ids)
    move_pages(1, page_map(0, "1:1 2:2 10:20-21 12:22 20:30"))
    move_pages(2, page_map(current_layout(), "1:1 2:2 20:5 22:7"))

    lost = `[{"revision":1,"pages":["11"]},{"revision":2,"pages":["21","30"]}]`
    refused = undo_listed(ids.diet)
    expect refusal(refused) == "409 unmapped_pages" and refused.json_at("lost") == lost
    expect refusal(undo_dropping(ids.fish)) == "409 missing_parent"

    diet = undo_dropping(ids.diet)
    expect diet.json_at("lost") == lost and diet.json_at("heading.locators") == `["5","7"]`
    fish = undo_dropping(ids.fish)
    expect fish.json_at("lost") == `[{"revision":1,"pages":["11"]}]`
    expect fish.json_at("heading.locators") == "[]"

    remove_heading(ids.dogs)
    dogs = undo_dropping(ids.dogs)
    expect dogs.json_at("lost") == "[]" and dogs.json_at("heading.locators") == `["2"]`
  })
}

test "lost pages are merged, and a range that loses one is split only where the rest have a gap" {
  with_server(() => {
    emus = add_heading("emus", ["1-3", "4-7", "6", "8"])
    remove_heading(emus)
    move_pages(1, page_map(0, "1:11 3:12 4:14 5:16"))
    back = undo_dropping(emus)
    expect back.json_at("lost") == `[{"revision":1,"pages":["2","6-8"]}]`
    expect back.json_at("heading.locators") == `["11-12","14","16"]`
  })
}

test "an undo that drops its lost pages still needs its term to be free" {
  with_server(() => {
    dogs = add_heading("dogs", ["2", "7"])
    remove_heading(dogs)
    move_pages(1, page_map(0, "2:3"))
    body = json.object().put("layout", current_layout()).put("term", "dogs")
    successor = person("ann").post("/headings", body.finish())
    expect refusal(undo_listed(dogs)) == "409 unmapped_pages"
    refused = undo_dropping(dogs)
    expect refusal(refused) == "409 term_taken" and not refused.body.contains("lost")

    expect save_with(successor, "term", `"hounds"`).status() == 200
    back = undo_dropping(dogs)
    expect back.status() == 200 and back.json_at("lost") == `[{"revision":1,"pages":["7"]}]`
    expect back.json_at("heading.locators") == `["3"]`
  })
}

test "a heading that comes back as a revision is applied has moved once" {
  with_server(() => {
    ids = add_sample()
    remove_diet(ids)
    add_revision(1, shifted(0, 1))
    version = listed_version(ids.diet)
    (undone, applied) =
      simulate(only: [], () => tasks.all(() => post_undo(ids.diet, version), () => post_apply(1)))
    expect applied.status() == 200
    expect undone.status() == 200 and copy_of(ids.diet).json_at("locators") == `["11-13","21"]`
  })
}

test "the 101st deletion drops the oldest" {
  with_server(() => {
    ids = List.filled_by(101, at => add_heading("h{at + 1}"))
    for id in ids { remove_heading(id) }
    expect paths_in(get("/deleted")) == List.filled_by(100, at => "h{101 - at}")
    expect undo_listed(ids[0]).status() == 404 and undo_listed(ids[1]).status() == 200
    expect paths_in(get("/deleted")).size == 99

    // It's the order of the deletions that counts, and an undo makes room for one more.
    remove_heading(ids[1])
    expect paths_in(get("/deleted")) == ["h2"] + List.filled_by(99, at => "h{101 - at}")
    remove_heading(add_heading("h102"))
    expect paths_in(get("/deleted")) == ["h102", "h2"] + List.filled_by(98, at => "h{101 - at}")
  })
}

test "the list survives a crash and needs a token, and of two undos at once just one is done" {
  with_server(() => {
    dogs = add_sample().dogs
    remove_heading(dogs)
    kill()
    start([])
    expect paths_in(get("/deleted")) == ["dogs"]
    expect anonymous().get("/deleted").status() == 401
    expect anonymous().post("/deleted/{dogs}/undo", "").status() == 401

    replies =
      simulate(only: [], () => tasks.map_index(2, at => post_undo(dogs, 1, by: ["ann", "bo"][at])))
    expect replies.map(reply => reply.status()).sorted() == [200, 404]
    expect paths_in(get("/headings")) == ["cats", "cats/diet", "cats/diet/fish", "dogs"]
  })
}

test "if a heading comes back as its parent is deleted, just one of those happens" {
  with_server(() => {
    ids = add_sample()
    remove_diet(ids)
    (cats, version) = (copy_of(ids.cats), listed_version(ids.diet))
    (deleted, undone) = simulate(only: [], () => {
      tasks.all(() => delete_copy(cats), () => post_undo(ids.diet, version, by: "ann"))
    })

    if deleted.status() == 204 {
      expect refusal(undone) == "409 missing_parent"
    } else {
      expect refusal(deleted) == "409 has_subheadings" and undone.status() == 200
    }
  })
}

test "whatever fails in a deletion or an undo, the heading is in the index or on the list" {
  with_server(() => {
    ids = add_sample()
    remove_heading(ids.dogs)
    fish = copy_of(ids.fish)
    (deleted, undone) = simulate(() => {
      tasks.all(() => delete_copy(fish), () => post_undo(ids.dogs, 1, by: "ann"))
    })

    power_loss()
    start([])
    (in_index, on_list) = (paths_in(get("/headings")), paths_in(get("/deleted")))
    expect (in_index + on_list).sorted() == ["cats", "cats/diet", "cats/diet/fish", "dogs"]
    if deleted.end is :status(204) { expect on_list.has("cats/diet/fish") }
    if undone.end is :status(200) { expect in_index.has("dogs") }
  })
}
