import server/scenarios
import ./scenes {
  add_heading, add_pets, add_sample, copy_of, delete_copy, get, paths_in, person, post_heading,
  post_publication, save_with, terms_in, with_server,
}

with scenarios

// Follows `next` from this cursor to the end of the list.
fn batches_from(first_cursor: Str, query: Str) -> List<List<Text>> {
  var batches = List<List<Text>>(), cursor: Text = first_cursor
  loop {
    reply = person("bo").get("/headings?{query}&cursor={cursor}")
    batches.push(paths_in(reply))
    if reply.json_at("next") == "null" { return batches }
    cursor = reply.text_at("next")
  }
}

test "each heading is followed at once by its subheadings, wherever the batches break" {
  with_server(() => {
    _ = add_heading("diet", parent: add_pets().dogs)
    for term in ["diet", "Cats", "cats and mice"] { _ = add_heading(term) }
    in_order: List<Text> = [
      "Cats",
      "cats",
      "cats/breeds",
      "cats/breeds/Siamese",
      "cats/diet",
      "cats and mice",
      "diet",
      "dogs",
      "dogs/diet",
    ]

    for limit in 1..=10 {
      expect batches_from("", "limit={limit}") == in_order.chunks(limit).map(it => copy it)
      expect batches_from("", "limit={limit}&starting_at=diet").join([]) == in_order[6..]
    }
  })
}

test "a cursor keeps its place when its heading, and the one above that, are deleted" {
  with_server(() => {
    pets = add_pets()
    cursor = person("bo").get("/headings?limit=3").text_at("next")
    for id in [pets.siamese, pets.breeds] {
      expect delete_copy(copy_of(id)).status() == 204
      expect batches_from(cursor, "limit=9") == [["cats/diet", "dogs"]]
    }
  })
}

test "of a cursor and `starting_at` the later one counts, and a made-up cursor skips nothing" {
  with_server(() => {
    _ = add_pets()
    cursor = person("bo").get("/headings?limit=2").text_at("next")
    expect batches_from(cursor, "starting_at=cats")
      == [["cats/breeds/Siamese", "cats/diet", "dogs"]]
    expect batches_from(cursor, "starting_at=cow") == [["dogs"]]
    for made_up in ["junk", "%21", codec.base64_url("[]"), codec.base64_url(`[""]`)] {
      expect batches_from(made_up, "limit=2") == batches_from("", "limit=2")
    }
  })
}

const sample_paths: List<Text> = ["cats", "cats/diet", "cats/diet/fish", "dogs"]

test "numbers go by their value, in the list, a search and an edition" {
  with_server(() => {
    _ = add_sample()
    in_order: List<Text> = [
      "Apollo",
      "Apollo 08",
      "Apollo 8",
      "Apollo 8a",
      "Apollo 11",
      "Apollo 100000000000000000000",
      "Apollo program",
    ]

    for at in [6, 4, 3, 2, 1, 0, 5] { _ = add_heading(in_order[at]) }
    expect batches_from("", "limit=1").join([]) == in_order + sample_paths
    expect post_publication().status() == 201
    expect terms_in(get("/publication")) == in_order + ["cats", "dogs"]
    expect batches_from("", "starting_at=Apollo%209") == [in_order[4..] + sample_paths]
  })
}

test "numbers go by their value in subheadings, references and faults" {
  with_server(() => {
    moon = add_heading("moon")
    for term in ["11", "8"] {
      saved = save_with(post_heading(term, parent: moon), "see", `["Luna 10","Luna 9"]`)
      expect saved.json_at("see") == `["Luna 9","Luna 10"]`
    }

    expect batches_from("", "limit=1").join([]) == ["moon", "moon/8", "moon/11"]
    expect person("bo").get("/faults").json_at("missing.0")
      == `{"heading":["moon","8"],"see":"Luna 9"}`
  })
}

test "rarer capitals sort with their small letters, and still tell terms apart" {
  with_server(() => {
    _ = add_sample()
    in_order: List<Text> = ["ƿæter", "Ƿulf", "ƿynn", "ⲁⲅⲁⲡⲏ", "Ⲡⲁⲩⲗⲟⲥ", "ⲣⲱⲙⲉ"]
    for term in in_order.reversed() { _ = add_heading(term) }
    expect batches_from("", "limit=1").join([]) == sample_paths + in_order
    expect post_publication().status() == 201
    expect terms_in(get("/publication")) == ["cats", "dogs"] + in_order
    expect batches_from("", "starting_at={"Ƿ".percent_encode()}") == [in_order]
    expect batches_from("", "starting_at={"ⲡ".percent_encode()}") == [copy in_order[4..]]

    expect post_heading("ƿulf").status() == 201
    expect batches_from("", "limit=1").join([])[4..7] == ["ƿæter", "ƿulf", "Ƿulf"]
  })
}

test "a batch of large headings ends early" {
  with_server(() => {
    pages = List.filled_by(20_000, at => "{at + 1}")
    for term in 1..=5 { _ = add_heading("{term}", pages) }
    expect batches_from("", "limit=100") == [["1", "2", "3", "4"], ["5"]]
  })
}
