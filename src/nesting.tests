import tasks
import server/scenarios { power_loss, start }
import ./scenes {
  Pets, add_heading, add_pets, copy_of, delete_copy, delete_version, get, person, post_heading,
  put_heading, refile, refusal, save_with, with_server,
}

with scenarios

test "a term need only be free among the headings with the same parent" {
  with_server(() => {
    pets = add_pets()
    added = post_heading("diet", parent: pets.dogs)
    expect added.status() == 201 and added.text_at("parent") == pets.dogs
    expect added.json_at("path") == `["dogs","diet"]`
    expect post_heading("diet").json_at("parent") == "null"
    expect refusal(post_heading(" diet ", parent: pets.cats)) == "409 term_taken"
    expect refusal(save_with(copy_of(pets.breeds), "term", `"diet"`)) == "409 term_taken"
    expect save_with(copy_of(pets.breeds), "term", `"dogs"`).status() == 200
  })
}

test "a new heading needs a parent that exists and is above the third level" {
  with_server(() => {
    pets = add_pets()
    expect refusal(post_heading("seal point", parent: pets.siamese)) == "409 bad_nesting"
    for id in ["", "cats"] {
      expect refusal(post_heading("cats", parent: id)) == "409 missing_parent"
    }

    expect refusal(person("ann").post("/headings", `{"layout":1,"parent":"x","term":"a"}`))
      == "409 outdated_layout"
  })
}

test "a heading is deleted only once it has no subheadings, and then takes no more" {
  with_server(() => {
    pets = add_pets()
    breeds = copy_of(pets.breeds)
    expect refusal(delete_copy(breeds)) == "409 has_subheadings"
    expect refusal(delete_version(pets.breeds, 2, by: "bo")) == "409 outdated_version"
    expect delete_copy(copy_of(pets.siamese)).status() == 204
    expect delete_copy(breeds).status() == 204
    expect refusal(post_heading("Manx", parent: pets.breeds)) == "409 missing_parent"
  })
}

test "a copy stays current when the heading above it is renamed, and its path is ignored" {
  with_server(() => {
    pets = add_pets()
    (cats, diet) = (copy_of(pets.cats), copy_of(pets.diet))
    expect save_with(cats, "term", `"felines"`).status() == 200
    saved = save_with(diet, "locators", `["10-12",20]`)
    expect saved.status() == 200 and saved.json_at("path") == `["felines","diet"]`

    for path in [`["dogs","diet"]`, "[]", "null", "7"] {
      expect save_with(copy_of(pets.diet), "path", path).json_at("path") == `["felines","diet"]`
    }
  })
}

test "a heading is refiled with all that's under it, and only its own copies are outdated" {
  with_server(() => {
    pets = add_pets()
    (breeds, others) = (copy_of(pets.breeds), [pets.cats, pets.dogs, pets.diet].map(copy_of))
    expect refile(breeds, pets.dogs).json_at("path") == `["dogs","breeds"]`
    siamese = copy_of(pets.siamese)
    expect siamese.json_at("path") == `["dogs","breeds","Siamese"]`
      and siamese.int_at("version") == 1
    for held in others { expect copy_of(held.text_at("id")).body == held.body }
    expect refusal(refile(breeds, pets.cats)) == "409 outdated_version"

    no_parent = copy_of(pets.breeds).body.replace("\"parent\":\"{pets.dogs}\",", "")
    expect not no_parent.contains("parent")
    expect put_heading(pets.breeds, no_parent).text_at("parent") == pets.dogs
    expect refile(copy_of(pets.breeds), none).json_at("path") == `["breeds"]`
  })
}

test "a refiling can't put a heading under itself, or any heading on a fourth level" {
  with_server(() => {
    Pets { cats, dogs, diet, breeds, siamese } = add_pets()
    before = get("/headings").body
    for (id, parent) in [
      (dogs, dogs),
      (cats, breeds),
      (cats, dogs),
      (cats, siamese),
      (breeds, siamese),
      (breeds, diet),
      (dogs, siamese),
    ] {
      expect refusal(refile(copy_of(id), parent)) == "409 bad_nesting"
    }

    expect get("/headings").body == before
    expect refile(copy_of(dogs), diet).json_at("path") == `["cats","diet","dogs"]`
  })
}

test "a refiling is refused for its version first, then its place, and then its term" {
  with_server(() => {
    pets = add_pets()
    (outdated, other) = (copy_of(pets.breeds), post_heading("breeds", parent: pets.diet))
    breeds = refile(outdated, pets.cats)
    expect refusal(refile(outdated, "nothing")) == "409 outdated_version"
    expect refusal(refile(breeds, "nothing")) == "409 missing_parent"
    expect refusal(refile(breeds, pets.diet)) == "409 bad_nesting"
    expect refusal(refile(other, pets.cats)) == "409 term_taken"
  })
}

test "of two headings that are refiled under each other at once, just one is" {
  with_server(() => {
    held = [copy_of(add_pets().dogs), post_heading("emus")]
    replies = simulate(only: [], () => {
      tasks.map_index(2, at => refile(held[at], held[1 - at].text_at("id")))
    })

    expect replies.count(it => it.status() == 200) == 1
    expect replies.any(it => it.status() == 409 and it.text_at("error") == "bad_nesting")
  })
}

test "whatever fails as a branch is refiled and added to at once, it never gets a fourth level" {
  with_server(() => {
    pets = add_pets()
    (dogs, hounds) = (copy_of(pets.dogs), add_heading("hounds", parent: pets.dogs))
    (refiled, added) = simulate(() => {
      tasks.all(() => refile(dogs, pets.cats), () => post_heading("beagles", parent: hounds))
    })

    power_loss()
    start([])
    is_refiled = copy_of(hounds).json_at("path") == `["cats","dogs","hounds"]`
    is_added = get("/headings").int_at("headings.size") == 7
    expect not (is_refiled and is_added)
    if refiled.end is :status(200) { expect is_refiled }
    if added.end is :status(201) { expect is_added }
  })
}

test "if a heading is deleted as another is added under it, just one of those happens" {
  with_server(() => {
    diet = copy_of(add_pets().diet)
    (deleted, added) = simulate(only: [], () => {
      tasks.all(() => delete_copy(diet), () => post_heading("fish", parent: diet.text_at("id")))
    })

    if deleted.status() == 204 {
      expect refusal(added) == "409 missing_parent"
    } else {
      expect refusal(deleted) == "409 has_subheadings" and added.status() == 201
    }
  })
}
