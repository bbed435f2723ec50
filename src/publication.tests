import tasks
import server/scenarios { Reply, kill, power_loss, start }
import ./scenes {
  add_heading, add_pets, add_revision, add_sample, back_up, copy_of, current_layout, delete_copy,
  delete_version, get, move_pages, page_map, person, post_apply, post_heading, post_publication,
  put_heading, refile, refusal, restore, save_with, shifted, with_server,
}

with scenarios

test "only an editor publishes, and the edition stays as it was until the next" {
  with_server(() => {
    felines = add_heading("Felines", see: ["cats"])
    _ = add_heading("cats", ["3-4"])
    expect post_publication(by: "ann").status() == 403 and get("/publication").status() == 404
    expect post_publication().body == `{"edition":1,"layout":0}`

    expect delete_version(felines, 1).status() == 204
    move_pages(1, shifted(0, 1))
    power_loss()
    start([])

    first = get("/publication")
    expect first.int_at("layout") == 0 and first.text_at("published_by") == "eve"
    expect first.int_at("last_applied") == 0
    expect first.json_at("headings.0")
      == `{"term":"cats","locators":["3-4"],"see":[],"subheadings":[]}`
    expect first.json_at("headings.1")
      == `{"term":"Felines","locators":[],"see":["cats"],"subheadings":[]}`

    expect post_publication(by: "flo").body == "\{\"edition\":2,\"layout\":{current_layout()}}"
    expect get("/publication").json_at("headings")
      == `[{"term":"cats","locators":["4-5"],"see":[],"subheadings":[]}]`
  })
}

test "a refusal names the headings at fault, and leaves the last edition in place" {
  with_server(() => {
    expect post_publication().status() == 201
    _ = add_heading("cats", see: ["felines"])
    _ = add_heading("dogs", see: ["hounds"])
    hounds = add_heading("hounds", ["7"], see: ["dogs"])

    refused = post_publication()
    expect refusal(refused) == "409 faulty_references"
    for reply in [refused, get("/faults")] {
      expect reply.json_at("missing") == `[{"heading":"cats","see":"felines"}]`
      expect reply.json_at("circular")
        == `[{"heading":"dogs","see":"hounds"},{"heading":"hounds","see":"dogs"}]`
    }

    _ = add_heading("felines", ["2"])
    expect refusal(post_publication()) == "409 faulty_references"
    expect get("/publication").json_at("headings") == "[]"

    expect put_heading(hounds, copy_of(hounds).body.replace(`["dogs"]`, "[]")).status() == 200
    expect post_publication().int_at("edition") == 2
  })
}

test "renaming a heading leaves references to its old term at fault" {
  with_server(() => {
    cats = add_heading("cats", ["1"])
    _ = add_heading("felines", see: ["cats"])
    expect put_heading(cats, copy_of(cats).body.replace("cats", "Cats")).status() == 200
    expect post_publication().json_at("missing") == `[{"heading":"felines","see":"cats"}]`
  })
}

test "a reference leads to whichever heading takes its term after a rename" {
  with_server(() => {
    metal = add_heading("Mercury", ["5"])
    _ = add_heading("quicksilver", see: ["Mercury"])
    expect save_with(copy_of(metal), "term", `"Mercury (metal)"`).status() == 200
    expect refusal(post_publication()) == "409 faulty_references"

    _ = add_heading("Mercury", ["90"])
    expect post_publication().status() == 201
    expect get("/publication").json_at("headings.2")
      == `{"term":"quicksilver","locators":[],"see":["Mercury"],"subheadings":[]}`
  })
}

fn add_nutrition(see: Str) -> Reply { save_with(post_heading("nutrition"), "see", see) }

test "a reference finds a subheading only by its whole path, as it is now" {
  with_server(() => {
    pets = add_pets()
    nutrition = add_nutrition(`["dogs",["cats"," diet"],["dogs"],"breeds"]`)
    refused = post_publication()
    expect refusal(refused) == "409 faulty_references"
    expect refused.json_at("missing") == `[{"heading":"nutrition","see":"breeds"}]`
    expect save_with(nutrition, "see", `[["cats","diet"],"dogs"]`).status() == 200
    expect post_publication().status() == 201

    changed = match each("refile it", "rename its parent") {
      "refile it" => refile(copy_of(pets.diet), pets.dogs)
      else => save_with(copy_of(pets.cats), "term", `"felines"`)
    }

    expect changed.status() == 200
    expect post_publication().json_at("missing")
      == `[{"heading":"nutrition","see":["cats","diet"]}]`
  })
}

test "a circle may go through a subheading, but a reference to the heading above it makes none" {
  with_server(() => {
    pets = add_pets()
    nutrition = add_nutrition(`[["cats","diet"]]`)
    expect save_with(copy_of(pets.diet), "see", `["nutrition"]`).status() == 200
    refused = post_publication()
    expect refusal(refused) == "409 faulty_references"
    expect refused.json_at("circular")
      == `[{"heading":["cats","diet"],"see":"nutrition"},`
        + `{"heading":"nutrition","see":["cats","diet"]}]`

    expect save_with(nutrition, "see", `["cats"]`).status() == 200
    expect post_publication().status() == 201
  })
}

fn entry_json(term: Str, locator: Str, subheadings: List<Text> = []) -> Text {
  "\{\"term\":\"{term}\",\"locators\":[\"{locator}\"],\"see\":[],"
    + "\"subheadings\":[{subheadings.join(",")}]}"
}

test "a revision moves every level once, and the edition has each heading under its parent" {
  with_server(() => {
    (eve, _) = (person("eve"), add_pets())
    rows = List.filled_by(12, at => "{at + 1}:{at + 101}")
    add_revision(1, page_map(0, rows.filter(row => row != "6:106").join(" ")))
    refused = post_apply(1)
    expect refusal(refused) == "409 unmapped_pages" and refused.int_at("headings.size") == 1
    expect refused.json_at("headings.0.path") == `["cats","breeds","Siamese"]`
    expect refused.json_at("headings.0.pages") == `["6"]`

    add_revision(2, page_map(0, rows.join(" ")))
    for _ in 0..2 { expect post_apply(2).status() == 200 }
    expect post_publication().status() == 201
    breeds = entry_json("breeds", "105", [entry_json("Siamese", "106")])
    cats = entry_json("cats", "101", [breeds, entry_json("diet", "110-112")])
    expect eve.get("/publication").json_at("headings") == "[{cats},{entry_json("dogs", "102")}]"
  })
}

test "a target that's deleted during publication is either published or reported" {
  with_server(() => {
    cats = add_heading("cats", ["1"])
    _ = add_heading("felines", see: ["cats"])
    (published, deleted) = simulate(only: [], () => {
      tasks.all(() => post_publication(), () => delete_version(cats, 1))
    })

    expect deleted.status() == 204
    if published.status() == 201 {
      expect get("/publication").int_at("headings.size") == 2
    } else {
      expect published.text_at("missing.0.see") == "cats" and get("/publication").status() == 404
    }
  })
}

test "whatever fails during publication, a whole edition is left, and the new one if acknowledged" {
  with_server(() => {
    _ = add_heading("cats", ["1"])
    expect post_publication().status() == 201
    _ = add_heading("felines", see: ["cats"])
    reply = simulate(() => post_publication(by: "flo"))

    power_loss()
    start([])
    kept = get("/publication")
    expect (kept.int_at("edition"), kept.int_at("headings.size")) is (1, 1) | (2, 2)
    if reply.end is :status(201) { expect kept.int_at("edition") == 2 }
  })
}

fn read_draft() -> Text { get("/faults").text_at("draft") }

fn publish_draft(draft: Str) -> Reply { person("eve").post("/publication?draft={draft}", "") }

test "a draft is published until a heading changes, whatever is uploaded, published or restarted" {
  with_server(() => {
    (eve, ids, first) = (person("eve"), add_sample(), read_draft())
    expect first == first.percent_encode()
    _ = add_heading("half done")
    expect refusal(publish_draft(first)) == "409 outdated_draft"
    expect eve.get("/publication").status() == 404

    second = read_draft()
    add_revision(1, shifted(0, 1))
    kill()
    start([])
    for _ in 0..2 { expect publish_draft(second).status() == 201 }

    expect save_with(copy_of(ids.dogs), "locators", `["2","3"]`).status() == 200
    expect refusal(publish_draft(second)) == "409 outdated_draft"
    edition = eve.get("/publication")
    expect edition.int_at("edition") == 2 and edition.json_at("headings.1.locators") == `["2"]`
    expect post_publication().status() == 201
  })
}

test "a restore, a move or a deletion outdates a draft, and that comes before any faults" {
  with_server(() => {
    (eve, ids, backup) = (person("eve"), add_sample(), back_up())
    _ = add_heading("emus")
    undone = read_draft()
    restore(backup)
    _ = add_heading("foxes")
    for draft in [undone, "zz", ""] { expect refusal(publish_draft(draft)) == "409 outdated_draft" }

    before_move = read_draft()
    move_pages(1, shifted(0, 0))
    expect refusal(publish_draft(before_move)) == "409 outdated_draft"

    before_deletion = read_draft()
    expect delete_copy(copy_of(ids.dogs)).status() == 204
    expect refusal(publish_draft(before_deletion)) == "409 outdated_draft"
    expect refusal(publish_draft(read_draft())) == "409 faulty_references"
    expect eve.get("/publication").status() == 404
  })
}

test "a heading that's added as a draft is published isn't in the edition" {
  with_server(() => {
    _ = add_heading("cats")
    draft = read_draft()
    (published, _) = simulate(only: [], () => {
      tasks.all(() => publish_draft(draft), () => add_heading("half done"))
    })

    edition = get("/publication")
    if published.status() == 201 {
      expect edition.int_at("headings.size") == 1
    } else {
      expect refusal(published) == "409 outdated_draft" and edition.status() == 404
    }
  })
}

test "faults are in reading order, even if their heading's references were saved in another" {
  found = [
    Reference { heading: ["a"], see: ["z"] },
    Reference { heading: ["a"], see: ["“O”", "x"] },
  ]
  expect json.encode(view_references(found))
    == `[{"heading":"a","see":["“O”","x"]},{"heading":"a","see":"z"}]`
}
