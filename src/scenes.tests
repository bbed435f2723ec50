// What the tests of the routes share. They run the real server on a simulated network and disk.
import json
import server/scenarios { Reply, TestClient, as_user, main_host, send_sigterm, start }
import ./main

// Ann and Bo are indexers, and Eve and Flo are editors.
pub fn with_server(scene: fn()) {
  settings = [
    "INDEXER_TOKENS=ann:{token("ann")},bo:{token("bo")}",
    "EDITOR_TOKENS=eve:{token("eve")},flo:{token("flo")}",
  ]

  scenarios.run(main.main, settings: settings, scene)
}

pub fn token(name: Str) -> Text { "a-long-test-token-for-{name}" }

pub fn person(name: Str) -> TestClient {
  as_user(name).with_header("authorization", "Bearer {token(name)}")
}

pub fn refusal(reply: Reply) -> Text { "{reply.status()} {reply.text_at("error")}" }

// Adds a heading in layout 0, and returns its path.
pub fn add_heading(term: Str, locators: List<Text> = [], see: List<Text> = []) -> Text {
  body = json.object().put("layout", 0).put("term", term).put("locators", locators).put("see", see)
  "/headings/{person("ann").post("/headings", body.finish()).text_at("id")}"
}

pub fn post_under(parent: Text?, term: Str, locators: List<Text> = []) -> Reply {
  body = json.object().put("layout", 0).put("parent", parent).put("term", term)
  person("ann").post("/headings", body.put("locators", locators).finish())
}

// The ids of the headings in a small index with three levels.
pub data Pets { cats: Text, dogs: Text, diet: Text, breeds: Text, siamese: Text }

pub fn add_pets() -> Pets {
  cats = post_under(none, "cats", ["1"]).text_at("id")
  dogs = post_under(none, "dogs", ["2"]).text_at("id")
  diet = post_under(cats, "diet", ["10-12"]).text_at("id")
  breeds = post_under(cats, "breeds", ["5"]).text_at("id")
  Pets { cats, dogs, diet, breeds, siamese: post_under(breeds, "Siamese", ["6"]).text_at("id") }
}

pub data Sample { cats: Text, dogs: Text, diet: Text, fish: Text }

// The main headings are cats and dogs. Under cats is diet, which refers to dogs, and under that is
// fish.
pub fn add_sample() -> Sample {
  cats = post_under(none, "cats", ["1"]).text_at("id")
  dogs = post_under(none, "dogs", ["2"]).text_at("id")
  diet = save_with(post_under(cats, "diet", ["10-12", "20"]), "see", `["dogs"]`).text_at("id")
  Sample { cats, dogs, diet, fish: post_under(diet, "fish", ["11"]).text_at("id") }
}

pub fn copy_of(id: Str) -> Reply { person("ann").get("/headings/{id}") }

// Sends back a copy, with the JSON of one field changed.
pub fn save_with(held: Reply, field: Str, value: Str) -> Reply {
  body = held.body.replace("\"{field}\":{held.json_at(field)}", "\"{field}\":{value}")
  person("bo").put("/headings/{held.text_at("id")}", body)
}

pub fn refile(held: Reply, parent: Text?) -> Reply {
  save_with(held, "parent", json.encode(parent))
}

pub fn delete_copy(held: Reply) -> Reply {
  person("bo").delete("/headings/{held.text_at("id")}?version={held.int_at("version")}")
}

pub fn current_layout() -> Int { person("ann").get("/page-maps").int_at("layout") }

// Each of the rows is an old page and where it went, as in "9:19 10:20-21".
pub fn page_map(from_layout: Int, rows: Str) -> Text {
  pages = rows.words().map(row => {
    (old_page, place) = row.cut(':')
    sent = json.object().put("old", old_page.to_int())
    if place?.to_int() is some(page) { return sent.put("new", page).finish() }
    sent.put("new", place).finish()
  })

  "\{\"from_layout\":{from_layout},\"pages\":[{pages.join(",")}]}"
}

// A page map that moves pages 1 to 20 on by `shift`.
pub fn shifted(from_layout: Int, shift: Int) -> Text {
  page_map(from_layout, List.filled_by(20, at => "{at + 1}:{at + 1 + shift}").join(" "))
}

pub fn put_revision(number: Int, map: Str, by: Str = "eve") -> Reply {
  person(by).put("/page-maps/{number}", map)
}

pub fn post_apply(number: Int, by: Str = "eve") -> Reply {
  person(by).post("/page-maps/{number}/apply", "")
}

pub fn add_revision(number: Int, map: Str) { expect put_revision(number, map).status() == 201 }

// Uploads a revision and applies it.
pub fn move_pages(number: Int, map: Str) {
  add_revision(number, map)
  expect post_apply(number).status() == 200
}

// Every file on the server's disk, by its path.
pub type Backup = Map<Text, List<u8>>

pub fn back_up() -> Backup {
  send_sigterm()
  files = main_host().edit_disk(disk => copy disk.files)
  start([])
  files
}

// Does all that an operator does: stops the service, puts the data back and starts it.
pub fn restore(backup: Backup) {
  send_sigterm()
  main_host().edit_disk(disk => {
    // Otherwise the fake would undo the old files' unsynced writes in these, at the next power cut.
    disk.restart(0)
    disk.files = backup
  })

  start([])
}
