// Runs the built server with an index at every quota: 50,000 headings with the longest terms, in
// one circle of references, and a million cited pages that a revision scatters one by one.
import exec
import json { Json }
import tasks
import ./driver { call, scattered, start, term, timed }

const heading_count = 50_000

data Heading is Json {
  id: Text? = none,
  version: Int? = none,
  layout: Int,
  term: Text,
  locators: List<Text>,
  see: List<Text>,
}

data Reference is Json { heading: Text, see: Text }
data Faults is Json { missing: List<Reference>, circular: List<Reference> }
data Checked is Json { draft: Text }
data Applied is Json { already_applied: Bool }
data Entry is Json { term: Text, locators: List<Text> }
data Edition is Json { headings: List<Entry> }

fn heading(number: Int) -> Heading {
  first = 10_001 + number % 500 * 20
  Heading {
    layout: 0,
    term: term(number),
    locators: ["{first}-{first + 19}"],
    see: [term((number + 1) % heading_count)],
  }
}

fn main() {
  api = driver.client()
  var server = start()

  var last = call<Heading>(api, "POST", "/headings", 201, json.encode(heading(heading_count - 1)))
  timed("add the headings", () => {
    _ = tasks.map_index(heading_count - 1, max_tasks: 64, number => {
      _ = call<Heading>(api, "POST", "/headings", 201, json.encode(heading(number)))
    })
  })

  _ = call<json.Tree>(api, "POST", "/headings", 409, `{"layout":0,"term":"one too many"}`)

  timed("refuse the circle", () => {
    listed = call<Faults>(api, "GET", "/faults", 200)
    refused = call<Faults>(api, "POST", "/publication", 409)
    if refused.circular.size != heading_count or listed != refused {
      panic("the circle isn't named in full")
    }
  })

  last.see = []
  _ = call<Heading>(api, "PUT", "/headings/{last.id else panic("no id")}", 200, json.encode(last))

  timed("refuse an empty page map", () => {
    _ = call<json.Tree>(api, "PUT", "/page-maps/1", 201, `{"from_layout":0,"pages":[]}`)
    _ = call<json.Tree>(api, "POST", "/page-maps/1/apply", 409)
  })

  timed("move the pages", () => {
    _ = call<json.Tree>(api, "PUT", "/page-maps/2", 201, driver.scattering_map())
    replies = tasks.map_index(2, _ => call<Applied>(api, "POST", "/page-maps/2/apply", 200))
    if replies.count(it => it.already_applied) != 1 { panic("the revision wasn't applied once") }
  })

  timed("publish", () => { _ = call<json.Tree>(api, "POST", "/publication", 201) })
  draft = call<Checked>(api, "GET", "/faults", 200).draft

  timed("restart after a kill", () => {
    _ = exec.stop(server, :kill, 0s)
    server = start()
  })

  timed("publish a draft", () => {
    _ = call<json.Tree>(api, "POST", "/publication?draft={draft}", 201)
  })

  timed("read it all back", () => {
    _ = call<json.Tree>(api, "GET", "/headings?limit=1000", 200)
    _ = call<json.Tree>(api, "GET", "/page-maps/2", 200)
    edition = call<Edition>(api, "GET", "/publication", 200)
    if edition.headings.size != heading_count { panic("some headings are lost") }
    for number, entry in edition.headings {
      pages = List.filled_by(20, at => scattered(10_001 + number % 500 * 20 + at)).sorted()
      if entry != (Entry { term: term(number), locators: pages.map(page => "{page}") }) {
        panic("heading {number} is wrong")
      }
    }
  })

  if exec.stop(server, :term, 30s) is not :exited(0) { panic("the server didn't stop cleanly") }
}
