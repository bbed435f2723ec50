import tasks
import server/scenarios { anonymous, kill, power_loss, start }
import ./scenes {
  add_heading, copy_of, delete_version, get, person, post_heading, post_publication, put_heading,
  refusal, save_with, terms_in, with_server,
}

with scenarios

test "a new heading is tidied, and its term stays taken after a crash" {
  with_server(() => {
    added = person("ann").post(
      "/headings",
      `{"layout":0,"term":" cats ","locators":["40-43",12,"12"],"see":["pets","Lions","pets "]}`,
    )
    expect added.status() == 201 and added.text_at("term") == "cats"
    expect added.json_at("locators") == `["12","40-43"]`
    expect added.json_at("see") == `["Lions","pets"]`

    kill()
    start([])
    expect refusal(post_heading("cats", by: "eve")) == "409 term_taken"
  })
}

test "a malformed heading is refused, with the field at fault" {
  with_server(() => {
    for (field, body) in [
      ("term", `{"layout":0,"term":"  "}`),
      ("locators[1]", `{"layout":0,"term":"cats","locators":["1","9-3"]}`),
      ("see", `{"layout":0,"term":"cats","see":["a\u0000"]}`),
      ("see[1]", "\{\"layout\":0,\"term\":\"cats\",\"see\":[\"a\",\"{"b".repeat(251)}\"]}"),
    ] {
      reply = person("ann").post("/headings", body)
      expect reply.status() == 400 and reply.text_at("field") == field
    }
  })
}

test "a term that would print as nothing is refused, as a heading or as a reference" {
  with_server(() => {
    for (field, body) in [
      ("term", `{"layout":0,"term":"\u200b","locators":[3]}`),
      ("see", `{"layout":0,"term":"dogs","see":["\ufeff \u00ad"]}`),
    ] {
      reply = person("ann").post("/headings", body)
      expect reply.status() == 400 and reply.text_at("field") == field
    }
  })
}

fn post_references(see: Str) -> scenarios.Reply {
  person("ann").post("/headings", "\{\"layout\":0,\"term\":\"nutrition\",\"see\":{see}}")
}

test "a reference may be a path, and they're kept tidy, in reading order and without repeats" {
  with_server(() => {
    added = post_references(`["dogs",["cats"," diet"],["dogs"],"breeds"]`)
    expect added.json_at("see") == `["breeds",["cats","diet"],"dogs"]`

    sent = added.body.replace(`"breeds"`, `"cats and mice",["cats","diet","fish"],["cats"]`)
    expect put_heading(added.text_at("id"), sent, by: "bo").json_at("see")
      == `["cats",["cats","diet"],["cats","diet","fish"],"cats and mice","dogs"]`
  })
}

test "a path is one to three terms" {
  with_server(() => {
    for path in [
      `[]`,
      `["a","b","c","d"]`,
      `["a",""]`,
      `["a"," "]`,
      `["a",["b"]]`,
      `["a",1]`,
      `["a",null]`,
      "[\"a\",\"{"b".repeat(251)}\"]",
    ] {
      expect post_references("[{path}]").status() == 400
    }
  })
}

test "look-alike spellings are one term, as headings and as references" {
  with_server(() => {
    expect post_heading("New\u{a0} York").text_at("term") == "New York"
    for term in ["New \u{200b} York", "\u{feff}New York", "New Yo\u{ad}rk"] {
      expect refusal(post_heading(term)) == "409 term_taken"
    }

    gotham = add_heading("Gotham", see: ["New  York", "New\u{202f}York"])
    expect copy_of(gotham).json_at("see") == `["New York"]`
    expect post_publication().status() == 201
  })
}

test "NFC and the length limit apply to a term once its look-alike spellings are tidied" {
  with_server(() => {
    padded = "a{" ".repeat(300)}b"
    expect post_heading("cafe\u{200b}\u{301}").text_at("term") == "caf\u{e9}"
    expect post_heading("ab").status() == 201 and post_heading("a\u{200c}b").status() == 201
    expect post_heading(padded).text_at("term") == "a b"
    expect post_heading("\u{200b} \u{ad}").status() == 400 and post_heading("a\tb").status() == 400

    cats = add_heading("cats", see: [padded])
    held = copy_of(cats).body.replace("a b", padded).replace("cats", "c{padded}")
    edited = put_heading(cats, held)
    expect edited.text_at("term") == "ca b" and edited.json_at("see") == `["a b"]`
  })
}

test "a heading can't be added without a known token" {
  with_server(() => {
    for stranger in [anonymous(), person("mallory")] {
      expect stranger.post("/headings", `{"layout":0,"term":"cats"}`).status() == 401
    }
  })
}

test "colleagues read each other's headings, in alphabetical order and a batch at a time" {
  with_server(() => {
    bo = person("bo")
    added = ["fig", "Éclair", "apple", "Fig"].map(term => post_heading(term))

    expect bo.get("/headings/{added[0].text_at("id")}").body == added[0].body
    expect refusal(bo.get("/headings/nothing")) == "404 not_found"

    first = bo.get("/headings?limit=3")
    expect terms_in(first) == ["apple", "Éclair", "Fig"]
    rest = bo.get("/headings?limit=3&cursor={first.text_at("next")}")
    expect terms_in(rest) == ["fig"] and rest.json_at("next") == "null"
    expect terms_in(bo.get("/headings?starting_at=fig")) == ["Fig", "fig"]
  })
}

fn cats_on(page: Int, version: Int) -> Text {
  `{"layout":0,"term":"cats","see":[],` + "\"version\":{version},\"locators\":[{page}]}"
}

test "an edit or a deletion from an outdated copy leaves a colleague's work alone" {
  with_server(() => {
    cats = add_heading("cats", ["1"])
    saved = put_heading(cats, cats_on(2, version: 1), by: "bo")
    expect saved.int_at("version") > 1 and saved.json_at("locators") == `["2"]`

    for version in [1, saved.int_at("version") + 1] {
      expect refusal(put_heading(cats, cats_on(3, version))) == "409 outdated_version"
      expect refusal(delete_version(cats, version)) == "409 outdated_version"
    }

    expect person("ann").delete("/headings/{cats}").status() == 400
    expect copy_of(cats).body == saved.body
  })
}

test "a copy of a deleted heading neither brings it back nor overwrites its successor" {
  with_server(() => {
    cats = add_heading("cats", ["1"])
    old_copy = copy_of(cats).body
    expect delete_version(cats, 1, by: "bo").status() == 204
    successor = add_heading("cats", ["1"])
    expect refusal(put_heading(cats, old_copy)) == "404 not_found"
    expect refusal(put_heading(successor, old_copy)) == "400 wrong_heading"
  })
}

test "a heading can be renamed to a free term, and an edit has to be whole" {
  with_server(() => {
    cats = add_heading("cats", ["1"])
    expect post_heading("dogs").status() == 201
    current = copy_of(cats).body
    expect refusal(put_heading(cats, current.replace("cats", "dogs"))) == "409 term_taken"
    expect put_heading(cats, `{"layout":0,"version":1,"term":"felines"}`).status() == 400
    expect put_heading(cats, current.replace("cats", "felines")).text_at("term") == "felines"
  })
}

test "a late repeat of an addition makes a second heading, unless it has the same idempotency key" {
  with_server(() => {
    (keyed, body) =
      (person("ann").with_header("Idempotency-Key", "k1"), `{"layout":0,"term":"cats"}`)
    added = keyed.post("/headings", body)
    expect save_with(added, "term", `"felines"`).status() == 200

    repeated = keyed.post("/headings", body)
    expect repeated.status() == 201 and repeated.body == added.body
    expect terms_in(get("/headings")) == ["felines"]

    expect person("ann").post("/headings", body).status() == 201
    expect terms_in(get("/headings")) == ["cats", "felines"]
  })
}

test "of several edits made at once from the same copy, exactly one is saved" {
  with_server(() => {
    cats = add_heading("cats", ["1"])
    names = ["ann", "bo", "eve"]
    replies = simulate(only: [], () => {
      tasks.map_index(3, at => put_heading(cats, cats_on(10 + at, version: 1), by: names[at]))
    })

    expect replies.map(reply => reply.status()).sorted() == [200, 409, 409]
    expect replies.any(reply => reply.body == copy_of(cats).body)
  })
}

test "of several headings added at once with one term, exactly one is saved" {
  with_server(() => {
    names = ["ann", "bo", "eve"]
    replies = simulate(only: [], () => {
      tasks.map_index(3, at => post_heading("cats", by: names[at]))
    })

    expect replies.map(reply => reply.status()).sorted() == [201, 409, 409]
    expect terms_in(get("/headings")) == ["cats"]
  })
}

test "whatever fails, an addition, an edit or a deletion that was acknowledged is kept" {
  with_server(() => {
    (cats, dogs) = (add_heading("cats", ["1"]), add_heading("dogs"))
    (added, edited, deleted) = simulate(() => {
      tasks.all(
        () => post_heading("ants"),
        () => put_heading(cats, cats_on(2, version: 1)),
        () => delete_version(dogs, 1),
      )
    })

    _ = add_heading("emus")
    power_loss()
    start([])

    saved = terms_in(get("/headings"))
    expect saved.has("emus")
    if added.end is :status(201) { expect saved.has("ants") }
    if deleted.end is :status(204) { expect not saved.has("dogs") }

    now = copy_of(cats)
    if edited.end is :status(200) { expect now.body == edited.body }
    expect (now.int_at("version"), now.json_at("locators")) is (1, `["1"]`) | (2.., `["2"]`)
  })
}

test "page numbers have to say which layout they're in, and it has to be the index's" {
  with_server(() => {
    (ann, cats) = (person("ann"), add_heading("cats", ["1"]))
    expect ann.post("/headings", `{"term":"dogs","locators":[3]}`).text_at("field") == "layout"
    expect refusal(ann.post("/headings", `{"layout":1,"term":"dogs"}`)) == "409 outdated_layout"
    other_layout = copy_of(cats).body.replace(`"layout":0`, `"layout":1`)
    expect refusal(put_heading(cats, other_layout)) == "409 outdated_layout"
  })
}
