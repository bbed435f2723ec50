import json { Json }
import server/scenarios { Reply, anonymous, kill, start }
import ./scenes { copy_of, delete_copy, person, post_under, refusal, save_with, with_server }

with scenarios

data Ids { cats: Text, dogs: Text, diet: Text }

// The main headings are cats and dogs. Under cats is diet, which refers to dogs.
fn add_index() -> Ids {
  cats = post_under(none, "cats", ["1"]).text_at("id")
  dogs = post_under(none, "dogs", ["2"]).text_at("id")
  diet = save_with(post_under(cats, "diet", ["10-12"]), "see", `["dogs"]`).text_at("id")
  Ids { cats, dogs, diet }
}

fn delete(id: Str) { expect delete_copy(copy_of(id)).status() == 204 }

data Shown is Json { path: List<Text> }

// The paths in a list of headings, each with slashes between its terms.
fn paths_at(route: Str) -> List<Text> {
  listed = json.decode<List<Shown>>(person("eve").get(route).json_at("headings"))
  listed.map(it => it.path.join("/"))
}

test "a deleted heading is listed with who deleted it, and is in no listing or new edition" {
  with_server(() => {
    (ann, eve, ids) = (person("ann"), person("eve"), add_index())
    expect ann.get("/deleted").body == `{"headings":[]}`
    expect ann.delete("/headings/{ids.dogs}?version=1").status() == 204
    expect ann.get("/deleted").body
      == "\{\"headings\":[\{\"id\":\"{ids.dogs}\"," + `"path":["dogs"],"deleted_by":"ann"}]}`

    expect paths_at("/headings") == ["cats", "cats/diet"] and copy_of(ids.dogs).status() == 404
    refused = eve.post("/publication", "")
    expect refused.status() == 409
    expect refused.json_at("missing") == `[{"heading":["cats","diet"],"see":"dogs"}]`

    delete(ids.diet)
    expect ann.get("/deleted").text_at("headings.0.deleted_by") == "bo"
    expect eve.post("/publication", "").status() == 201
    expect ann.get("/publication").json_at("headings")
      == `[{"term":"cats","locators":["1"],"see":[],"subheadings":[]}]`
  })
}

test "a refused deletion isn't listed, and the latest comes first" {
  with_server(() => {
    ids = add_index()
    expect refusal(delete_copy(copy_of(ids.cats))) == "409 has_subheadings"
    expect paths_at("/deleted").is_empty()

    delete(ids.diet)
    delete(ids.cats)
    expect paths_at("/deleted") == ["cats", "cats/diet"]
  })
}

test "the list keeps the path that a heading had when it was deleted" {
  with_server(() => {
    ids = add_index()
    delete(ids.diet)
    expect save_with(copy_of(ids.cats), "term", `"felines"`).status() == 200
    expect paths_at("/deleted") == ["cats/diet"]
  })
}

test "the 101st deletion drops the oldest" {
  with_server(() => {
    ids = List.filled_by(101, at => post_under(none, "h{at + 1}").text_at("id"))
    for id in ids { delete(id) }
    expect paths_at("/deleted") == List.filled_by(100, at => "h{101 - at}")
  })
}

test "the list survives a crash, and needs a token" {
  with_server(() => {
    delete(add_index().dogs)
    kill()
    start([])
    expect paths_at("/deleted") == ["dogs"]
    expect anonymous().get("/deleted").status() == 401
  })
}
