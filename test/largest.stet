// Runs the built server with an index at every quota: 50,000 headings with the longest terms, in
// one circle of references, and a million cited pages that a revision scatters one by one.
import exec
import json { Json }
import settings
import tasks
import web

const heading_count = 50_000
const page_count = 20_000

data Heading is Json {
  id: Text? = none,
  version: Int? = none,
  layout: Int,
  term: Text,
  locators: List<Text>,
  see: List<Text>,
}

data Reference is Json { heading: Text, see: Text }
data Faults is Json { missing: List<Reference>, circular: List<Reference> }
data Applied is Json { already_applied: Bool }
data Entry is Json { term: Text, locators: List<Text> }
data Edition is Json { headings: List<Entry> }

fn start() -> exec.Child {
  program = settings.program("PROGRAM") else panic("PROGRAM isn't set")
  options = exec.Start {
    output: :pipe,
    env: [
      exec.Variable { name: "INDEXER_TOKENS", value: "ann:the-token-of-an-indexer" },
      exec.Variable { name: "EDITOR_TOKENS", value: "eve:the-token-of-an-editor" },
    ],
    overrides: exec.any_environment(),
  }

  :started(server) = exec.start(program, options) else panic("the server didn't start")
  if Exec.stream(server, :output)?.next() is none { panic("the server didn't start") }
  server
}

fn call<T: Json + Owned>(
  api: web.Client,
  method: Str,
  path: Url,
  status: Int,
  body: Str = "",
) -> T {
  request = web.Request {
    method,
    body: :bytes("application/json", body),
    max_body: 100 << 20,
    timeout: 120s,
  }

  :response(response) = api.send(path, request) else panic("{method} {path} got no response")
  if response.status != status {
    panic("{method} {path} got {response.status}: {response.lossy_text().first_bytes(200)}")
  }

  json.decode<T>(response.body)
}

fn timed<E>(step: Str, run: fn() fails E) {
  began = Clock.monotonic()
  run()
  Console.print("{step}: {Clock.monotonic() - began}")
}

// Letters outside ASCII are the slowest to sort.
fn term(number: Int) -> Text { "Ệ".repeat(81) + number.zero_pad(7) }

fn heading(number: Int) -> Heading {
  first = 10_001 + number % 500 * 20
  Heading {
    layout: 0,
    term: term(number),
    locators: ["{first}-{first + 19}"],
    see: [term((number + 1) % heading_count)],
  }
}

// Sends neighboring pages far apart, so that every range falls into single pages.
fn scattered(page: Int) -> Int { page * 7 % page_count + 1 }

fn main() {
  url = settings.url("URL") else panic("URL isn't set")
  api = web.Client {
    site: web.site(url),
    auth: web.bearer_from_secret("the-token-of-an-editor", url),
  }

  var server = start()

  var last = call<Heading>(api, "POST", "/headings", 201, json.encode(heading(heading_count - 1)))
  timed("add the headings", () => {
    _ = tasks.map_index(heading_count - 1, max_tasks: 64, number => {
      _ = call<Heading>(api, "POST", "/headings", 201, json.encode(heading(number)))
    })
  })

  _ = call<json.Tree>(api, "POST", "/headings", 409, `{"layout":0,"term":"one too many"}`)

  timed("refuse the circle", () => {
    listed = call<Faults>(api, "GET", "/faults", 200)
    refused = call<Faults>(api, "POST", "/publication", 409)
    if refused.circular.size != heading_count or listed != refused {
      panic("the circle isn't named in full")
    }
  })

  last.see = []
  _ = call<Heading>(api, "PUT", "/headings/{last.id else panic("no id")}", 200, json.encode(last))

  timed("refuse an empty page map", () => {
    _ = call<json.Tree>(api, "PUT", "/page-maps/1", 201, `{"from_layout":0,"pages":[]}`)
    _ = call<json.Tree>(api, "POST", "/page-maps/1/apply", 409)
  })

  timed("move the pages", () => {
    rows = List.filled_by(page_count, at => "\{\"old\":{at + 1},\"new\":{scattered(at + 1)}}")
    _ = call<json.Tree>(
      api,
      "PUT",
      "/page-maps/2",
      201,
      "\{\"from_layout\":0,\"pages\":[{rows.join(",")}]}",
    )
    replies = tasks.map_index(2, _ => call<Applied>(api, "POST", "/page-maps/2/apply", 200))
    if replies.count(it => it.already_applied) != 1 { panic("the revision wasn't applied once") }
  })

  timed("publish", () => { _ = call<json.Tree>(api, "POST", "/publication", 201) })

  timed("restart after a kill", () => {
    _ = exec.stop(server, :kill, 0s)
    server = start()
  })

  timed("read it all back", () => {
    _ = call<json.Tree>(api, "GET", "/headings?limit=1000", 200)
    _ = call<json.Tree>(api, "GET", "/page-maps/2", 200)
    edition = call<Edition>(api, "GET", "/publication", 200)
    if edition.headings.size != heading_count { panic("some headings are lost") }
    for number, entry in edition.headings {
      pages = List.filled_by(20, at => scattered(10_001 + number % 500 * 20 + at)).sorted()
      if entry != (Entry { term: term(number), locators: pages.map(page => "{page}") }) {
        panic("heading {number} is wrong")
      }
    }
  })

  if exec.stop(server, :term, 30s) is not :exited(0) { panic("the server didn't stop cleanly") }
}
