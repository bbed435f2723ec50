// Runs the built server with an index at every quota: 50,000 headings with the longest terms, in
// one circle of references, and a million cited pages that a revision scatters one by one.
import json { Json }
import tasks
import ./driver { call, start, term, timed }
import ./full_index { pieces_of, range_of }

const heading_count = 50_000
const range_size = 20

data Heading is Json {
  id: Text? = none,
  version: Int? = none,
  layout: Int,
  term: Text,
  locators: List<Text>,
  see: List<Text>,
}

data Published is Json { term: Text, locators: List<Text> }
data Edition is Json { headings: List<Published> }

fn heading(number: Int) -> Heading {
  Heading {
    layout: 0,
    term: term(number),
    locators: [range_of(number, range_size)],
    see: [term((number + 1) % heading_count)],
  }
}

fn main() {
  api = driver.client()
  var server = start()

  var last = call<Heading>(api, "POST", "/headings", 201, json.encode(heading(heading_count - 1)))
  timed("add the headings", () => {
    _ = tasks.map_index(heading_count - 1, max_tasks: 64, number => {
      _ = call<Heading>(api, "POST", "/headings", 201, json.encode(heading(number)))
    })
  })

  _ = call<json.Tree>(api, "POST", "/headings", 409, `{"layout":0,"term":"one too many"}`)

  full_index.refuse_circle<Text>(api, heading_count)
  last.see = []
  _ = call<Heading>(api, "PUT", "/headings/{last.id else panic("no id")}", 200, json.encode(last))

  full_index.move_pages(api)
  full_index.publish_around_restart(api, edit server)

  timed("read it all back", () => {
    _ = call<json.Tree>(api, "GET", "/headings?limit=1000", 200)
    _ = call<json.Tree>(api, "GET", "/page-maps/2", 200)
    edition = call<Edition>(api, "GET", "/publication", 200)
    if edition.headings.size != heading_count { panic("some headings are lost") }
    for number, published in edition.headings {
      if published != (Published { term: term(number), locators: pieces_of(number, range_size) }) {
        panic("heading {number} is wrong")
      }
    }
  })

  driver.stop(server)
}
