import server/scenarios
import ./scenes { add_heading, add_pets, batches_from, copy_of, delete_copy, person, with_server }

with scenarios

test "each heading is followed at once by its subheadings, wherever the batches break" {
  with_server(() => {
    _ = add_heading("diet", parent: add_pets().dogs)
    for term in ["diet", "Cats", "cats and mice"] { _ = add_heading(term) }
    in_order: List<Text> = [
      "Cats",
      "cats",
      "cats/breeds",
      "cats/breeds/Siamese",
      "cats/diet",
      "cats and mice",
      "diet",
      "dogs",
      "dogs/diet",
    ]

    for limit in 1..=10 {
      expect batches_from("", "limit={limit}") == in_order.chunks(limit).map(it => copy it)
      expect batches_from("", "limit={limit}&starting_at=diet").join([]) == in_order[6..]
    }
  })
}

test "a cursor keeps its place when its heading, and the one above that, are deleted" {
  with_server(() => {
    pets = add_pets()
    cursor = person("bo").get("/headings?limit=3").text_at("next")
    for id in [pets.siamese, pets.breeds] {
      expect delete_copy(copy_of(id)).status() == 204
      expect batches_from(cursor, "limit=9") == [["cats/diet", "dogs"]]
    }
  })
}

test "of a cursor and `starting_at` the later one counts, and a made-up cursor skips nothing" {
  with_server(() => {
    _ = add_pets()
    cursor = person("bo").get("/headings?limit=2").text_at("next")
    expect batches_from(cursor, "starting_at=cats")
      == [["cats/breeds/Siamese", "cats/diet", "dogs"]]
    expect batches_from(cursor, "starting_at=cow") == [["dogs"]]
    for made_up in ["junk", "%21", codec.base64_url("[]"), codec.base64_url(`[""]`)] {
      expect batches_from(made_up, "limit=2") == batches_from("", "limit=2")
    }
  })
}

test "a batch of large headings ends early" {
  with_server(() => {
    pages = List.filled_by(20_000, at => "{at + 1}")
    for term in 1..=5 { _ = add_heading("{term}", pages) }
    expect batches_from("", "limit=100") == [["1", "2", "3", "4"], ["5"]]
  })
}
