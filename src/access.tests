import server/access_test { Customer }
import server/request_search
import server/scenarios { anonymous, kill, start }
import ./scenes {
  add_revision, current_layout, delete_version, get, move_pages, person, post_publication,
  put_heading, shifted, token, with_server,
}

with scenarios

// Passes through every route, so that the two searches below have requests that work.
fn set_up(name: Str) -> Customer {
  (ann, eve) = (person("ann"), person("eve"))
  revisions = eve.get("/page-maps")
  (layout, number) = (revisions.int_at("layout"), revisions.int_at("next_revision"))
  for (term, see) in [("{name} cats", "[]"), ("{name} felines", "[\"{name} cats\"]")] {
    added = ann.post(
      "/headings",
      "\{\"layout\":{layout},\"term\":\"{term}\",\"locators\":[\"2-3\"],\"see\":{see}}",
    )
    expect put_heading(added.text_at("id"), added.body).status() == 200
  }

  var parent: Text = "null"
  for term in ["{name} dogs", "breeds", "pugs"] {
    body = "\{\"layout\":{layout},\"parent\":{parent},\"term\":\"{term}\"}"
    parent = ann.post("/headings", body).json_at("id")
  }

  spare = ann.post("/headings", "\{\"layout\":{layout},\"term\":\"{name} spare\"}").text_at("id")
  expect delete_version(spare, 1).status() == 204
  version = ann.post("/deleted/{spare}/undo?version=1", "").int_at("version")
  expect delete_version(spare, version).status() == 204
  move_pages(number, shifted(layout, 1))
  expect post_publication().status() == 201

  // A search can't guess a layout, so it needs a revision that's there to be applied.
  add_revision(number + 1, shifted(current_layout(), 1))
  Customer {
    people: [eve, ann],
    refused: [(ann, "PUT POST /page-maps/*"), (ann, "POST /publication")],
  }
}

test "indexers are kept from editors' routes, and guests from everything" {
  set_time_limit(5m)
  access_test.run(with_server, set_up, [:shared("/*")])
}

test "no sequence of requests breaks a rule, panics or gets a 500" (seed: request_search.Seed) {
  request_search.run(with_server, seed, set_up)
}

test "every read needs a known token" {
  with_server(() => {
    for path in [
      "/headings", "/headings/x", "/page-maps", "/page-maps/1", "/faults", "/publication",
      "/deleted",
    ] {
      for stranger in [anonymous(), person("mallory")] { expect stranger.get(path).status() == 401 }
    }
  })
}

test "a restart withdraws a token, and one in both lists is an indexer's" {
  with_server(() => {
    kill()
    start(["INDEXER_TOKENS=eve:{token("eve")}"])
    expect get("/headings").status() == 401
    expect post_publication().status() == 403
    expect post_publication(by: "flo").status() == 201
  })
}
