import tasks
import server/scenarios
import ./scenes {
  add_pets, copy_of, delete_copy, person, post_under, refusal, save_with, with_server,
}

with scenarios

test "a term need only be free among the headings with the same parent" {
  with_server(() => {
    pets = add_pets()
    added = post_under(pets.dogs, "diet")
    expect added.status() == 201 and added.text_at("parent") == pets.dogs
    expect added.json_at("path") == `["dogs","diet"]`
    expect post_under(none, "diet").json_at("parent") == "null"
    expect refusal(post_under(pets.cats, " diet ")) == "409 term_taken"
    expect refusal(save_with(copy_of(pets.breeds), "term", `"diet"`)) == "409 term_taken"
    expect save_with(copy_of(pets.breeds), "term", `"dogs"`).status() == 200
  })
}

test "a new heading needs a parent that exists and is above the third level" {
  with_server(() => {
    pets = add_pets()
    expect refusal(post_under(pets.siamese, "seal point")) == "409 bad_nesting"
    for id in ["", "cats"] {
      expect refusal(post_under(id, "cats")) == "409 missing_parent"
    }

    expect refusal(person("ann").post("/headings", `{"layout":1,"parent":"x","term":"a"}`))
      == "409 outdated_layout"
  })
}

test "a heading is deleted only once it has no subheadings, and then takes no more" {
  with_server(() => {
    pets = add_pets()
    breeds = copy_of(pets.breeds)
    expect refusal(delete_copy(breeds)) == "409 has_subheadings"
    expect refusal(person("bo").delete("/headings/{pets.breeds}?version=2"))
      == "409 outdated_version"
    expect delete_copy(copy_of(pets.siamese)).status() == 204
    expect delete_copy(breeds).status() == 204
    expect refusal(post_under(pets.breeds, "Manx")) == "409 missing_parent"
  })
}

test "a copy stays current when the heading above it is renamed, and its path is ignored" {
  with_server(() => {
    pets = add_pets()
    (cats, diet) = (copy_of(pets.cats), copy_of(pets.diet))
    expect save_with(cats, "term", `"felines"`).status() == 200
    saved = save_with(diet, "locators", `["10-12",20]`)
    expect saved.status() == 200 and saved.json_at("path") == `["felines","diet"]`

    for path in [`["dogs","diet"]`, "[]", "null", "7"] {
      expect save_with(copy_of(pets.diet), "path", path).json_at("path") == `["felines","diet"]`
    }
  })
}

test "if a heading is deleted as another is added under it, just one of those happens" {
  with_server(() => {
    diet = copy_of(add_pets().diet)
    (deleted, added) = simulate(only: [], () => {
      tasks.all(() => delete_copy(diet), () => post_under(diet.text_at("id"), "fish"))
    })

    if deleted.status() == 204 {
      expect refusal(added) == "409 missing_parent"
    } else {
      expect refusal(deleted) == "409 has_subheadings" and added.status() == 201
    }
  })
}
