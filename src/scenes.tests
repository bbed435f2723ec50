// What the tests of the routes share. They run the real server on a simulated network and disk.
//
// A test knows a heading by its id. It keeps a reply only as a client's copy, to send back later.
// A helper that returns the reply leaves it for the test to check, and the others expect success.
import json { Json }
import server/scenarios { Reply, TestClient, as_user, main_host, send_sigterm, start }
import ./main

// Ann and Bo are indexers, and Eve and Flo are editors.
pub fn with_server(scene: fn()) {
  settings = [
    "INDEXER_TOKENS=ann:{token("ann")},bo:{token("bo")}",
    "EDITOR_TOKENS=eve:{token("eve")},flo:{token("flo")}",
  ]

  scenarios.run(main.main, settings: settings, scene)
}

pub fn token(name: Str) -> Text { "a-long-test-token-for-{name}" }

pub fn person(name: Str) -> TestClient {
  as_user(name).with_header("authorization", "Bearer {token(name)}")
}

pub fn get(route: Str) -> Reply { person("ann").get(route) }

pub fn refusal(reply: Reply) -> Text { "{reply.status()} {reply.text_at("error")}" }

// The heading is in layout 0, and the fields that it has nothing for are left out.
pub fn post_heading(
  term: Str,
  locators: List<Text> = [],
  see: List<Text> = [],
  parent: Text? = none,
  by: Str = "ann",
) -> Reply {
  var body = json.object().put("layout", 0).put("term", term)
  if not locators.is_empty() { body = body.put("locators", locators) }
  if not see.is_empty() { body = body.put("see", see) }
  if parent is some(id) { body = body.put("parent", id) }
  person(by).post("/headings", body.finish())
}

// Returns the new heading's id.
pub fn add_heading(
  term: Str,
  locators: List<Text> = [],
  see: List<Text> = [],
  parent: Text? = none,
) -> Text {
  post_heading(term, locators, see, parent).text_at("id")
}

// The ids of the headings in a small index with three levels.
pub data Pets { cats: Text, dogs: Text, diet: Text, breeds: Text, siamese: Text }

pub fn add_pets() -> Pets {
  cats = add_heading("cats", ["1"])
  dogs = add_heading("dogs", ["2"])
  diet = add_heading("diet", ["10-12"], parent: cats)
  breeds = add_heading("breeds", ["5"], parent: cats)
  Pets { cats, dogs, diet, breeds, siamese: add_heading("Siamese", ["6"], parent: breeds) }
}

pub data Sample { cats: Text, dogs: Text, diet: Text, fish: Text }

// The main headings are cats and dogs. Under cats is diet, which refers to dogs, and under that is
// fish.
pub fn add_sample() -> Sample {
  cats = add_heading("cats", ["1"])
  dogs = add_heading("dogs", ["2"])
  diet = add_heading("diet", ["10-12", "20"], parent: cats)
  expect save_with(copy_of(diet), "see", `["dogs"]`).status() == 200  // So its version isn't 1.
  Sample { cats, dogs, diet, fish: add_heading("fish", ["11"], parent: diet) }
}

pub fn copy_of(id: Str) -> Reply { get("/headings/{id}") }

pub fn put_heading(id: Str, body: Str, by: Str = "ann") -> Reply {
  person(by).put("/headings/{id}", body)
}

// Has Bo send back a copy, with the JSON of one field changed.
pub fn save_with(held: Reply, field: Str, value: Str) -> Reply {
  body = held.body.replace("\"{field}\":{held.json_at(field)}", "\"{field}\":{value}")
  put_heading(held.text_at("id"), body, by: "bo")
}

pub fn refile(held: Reply, parent: Text?) -> Reply {
  save_with(held, "parent", json.encode(parent))
}

pub fn delete_version(id: Str, version: Int, by: Str = "ann") -> Reply {
  person(by).delete("/headings/{id}?version={version}")
}

pub fn delete_copy(held: Reply) -> Reply {
  delete_version(held.text_at("id"), held.int_at("version"), by: "bo")
}

pub fn remove_heading(id: Str) { expect delete_copy(copy_of(id)).status() == 204 }

pub fn post_undo(id: Str, version: Int, query: Str = "", by: Str = "bo") -> Reply {
  person(by).post("/deleted/{id}/undo?version={version}&{query}", "")
}

// One field of each of a reply's `headings`.
pub fn fields_in<T: Json + Owned>(reply: Reply, field: Str) -> List<T> {
  json.parse(reply.body).at("headings").items().map(heading => heading.at(field).decode<T>())
}

pub fn terms_in(reply: Reply) -> List<Text> { fields_in<Text>(reply, "term") }

// Each path has slashes between its terms.
pub fn paths_in(reply: Reply) -> List<Text> {
  fields_in<List<Text>>(reply, "path").map(path => path.join("/"))
}

// Follows `next` from this cursor to the end of the list, and returns the paths in each batch.
pub fn batches_from(first_cursor: Str, query: Str) -> List<List<Text>> {
  var batches = List<List<Text>>(), cursor: Text = first_cursor
  loop {
    reply = person("bo").get("/headings?{query}&cursor={cursor}")
    batches.push(paths_in(reply))
    if reply.json_at("next") == "null" { return batches }
    cursor = reply.text_at("next")
  }
}

pub fn current_layout() -> Int { get("/page-maps").int_at("layout") }

// Each of the rows is an old page and where it went, as in "9:19 10:20-21".
pub fn page_map(from_layout: Int, rows: Str) -> Text {
  pages = rows.words().map(row => {
    (old_page, place) = row.cut(':')
    sent = json.object().put("old", old_page.to_int())
    if place?.to_int() is some(page) { return sent.put("new", page).finish() }
    sent.put("new", place).finish()
  })

  "\{\"from_layout\":{from_layout},\"pages\":[{pages.join(",")}]}"
}

// A page map that moves pages 1 to 20 on by `shift`.
pub fn shifted(from_layout: Int, shift: Int) -> Text {
  page_map(from_layout, List.filled_by(20, at => "{at + 1}:{at + 1 + shift}").join(" "))
}

pub fn put_revision(number: Int, map: Str, by: Str = "eve") -> Reply {
  person(by).put("/page-maps/{number}", map)
}

pub fn post_apply(number: Int, by: Str = "eve") -> Reply {
  person(by).post("/page-maps/{number}/apply", "")
}

pub fn add_revision(number: Int, map: Str) { expect put_revision(number, map).status() == 201 }

// Uploads a revision and applies it.
pub fn move_pages(number: Int, map: Str) {
  add_revision(number, map)
  expect post_apply(number).status() == 200
}

pub fn post_publication(by: Str = "eve") -> Reply { person(by).post("/publication", "") }

// Every file on the server's disk, by its path.
pub type Backup = Map<Text, List<u8>>

pub fn back_up() -> Backup {
  send_sigterm()
  files = main_host().edit_disk(disk => copy disk.files)
  start([])
  files
}

// Does all that an operator does: stops the service, puts the data back and starts it.
pub fn restore(backup: Backup) {
  send_sigterm()
  main_host().edit_disk(disk => {
    // Otherwise the fake would undo the old files' unsynced writes in these, at the next power cut.
    disk.restart(0)
    disk.files = backup
  })

  start([])
}
