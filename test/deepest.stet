// Runs the built server with the longest paths that the quotas allow. One main heading has one
// subheading, and all the rest stand under that, in one circle of references.
import exec
import json { Json }
import tasks
import web
import ./driver { call, scattered, start, term, timed }

const leaf_count = 49_998

data Heading is Json {
  id: Text? = none,
  version: Int? = none,
  layout: Int = 0,
  parent: Text?? = none,
  term: Text,
  locators: List<Text>,
  see: List<List<Text>> = [],
}

data Reference is Json { heading: List<Text>, see: List<Text> }
data Faults is Json { circular: List<Reference> }
data Checked is Json { draft: Text }
data Listed is Json { id: Text, path: List<Text> }
data Batch is Json { headings: List<Listed>, next: Text? }
data Entry is Json { term: Text, locators: List<Text>, subheadings: List<Entry> }
data Edition is Json { headings: List<Entry> }

fn path(number: Int) -> List<Text> { [term(0), term(0), term(number)] }

fn first_page(number: Int) -> Int { 10_001 + number % 500 * 20 }

fn leaf(parent: Text?, number: Int) -> Heading {
  Heading {
    parent: some(parent),
    term: term(number),
    locators: ["{first_page(number)}-{first_page(number) + 18}"],
    see: [path((number + 1) % leaf_count)],
  }
}

// It cites every page, so it would be slow to copy for each of its subheadings.
fn branch(parent: Text?) -> Heading {
  locators = List.filled_by(driver.page_count, at => "{at + 1}")
  Heading { parent: some(parent), term: term(0), locators }
}

fn add(api: web.Client, heading: Heading) -> Heading {
  call<Heading>(api, "POST", "/headings", 201, json.encode(heading))
}

fn save(api: web.Client, heading: Heading) -> Heading {
  call<Heading>(api, "PUT", "/headings/{heading.id else panic("no id")}", 200, json.encode(heading))
}

fn check_list(api: web.Client) {
  var count = 0, cursor: Text = ""
  loop {
    batch = call<Batch>(api, "GET", "/headings?limit=1000&cursor={cursor}", 200)
    for heading in batch.headings {
      expected = if count < 2 { copy path(0)[..count + 1] } else { path(count - 2) }
      if heading.path != expected { panic("heading {count} is out of place") }
      count += 1
    }

    cursor = batch.next else break
  }

  if count != leaf_count + 2 { panic("some headings aren't listed") }
}

fn check_edition(api: web.Client) {
  edition = call<Edition>(api, "GET", "/publication", 200)
  [top] = edition.headings else panic("there isn't one main heading")
  [middle] = top.subheadings else panic("there isn't one heading under that")
  if middle.subheadings.size != leaf_count { panic("some headings are lost") }
  for number, entry in middle.subheadings {
    pages = List.filled_by(19, at => scattered(first_page(number) + at)).sorted()
    locators = pages.map(page => "{page}")
    if entry != (Entry { term: term(number), locators, subheadings: [] }) {
      panic("heading {number} is wrong")
    }
  }
}

fn main() {
  api = driver.client()
  var server = start()

  top = add(api, branch(none))
  middle = add(api, branch(top.id))
  last = add(api, leaf(middle.id, leaf_count - 1))
  timed("add the headings", () => {
    _ = tasks.map_index(leaf_count - 1, max_tasks: 64, number => {
      _ = add(api, leaf(middle.id, number))
    })
  })

  one_too_many = json.encode(Heading { parent: some(top.id), term: "a", locators: [] })
  _ = call<json.Tree>(api, "POST", "/headings", 409, one_too_many)

  first = call<Batch>(api, "GET", "/headings?limit=3", 200).headings[2].id
  driver.delete(api, first, version: 1)

  timed("refile them and put them back", () => {
    refiled = save(api, Heading { ..middle, parent: some(none), term: term(1) })
    _ = save(api, Heading { ..middle, version: refiled.version })
  })

  timed("undo a deletion", () => {
    _ = call<Heading>(api, "POST", "/deleted/{first}/undo?version=1", 200)
  })

  timed("refuse the circle", () => {
    listed = call<Faults>(api, "GET", "/faults", 200)
    refused = call<Faults>(api, "POST", "/publication", 409)
    if refused.circular.size != leaf_count or listed != refused {
      panic("the circle isn't named in full")
    }
  })

  _ = save(api, Heading { ..last, see: [] })

  timed("refuse an empty page map", () => {
    _ = call<json.Tree>(api, "PUT", "/page-maps/1", 201, `{"from_layout":0,"pages":[]}`)
    _ = call<json.Tree>(api, "POST", "/page-maps/1/apply", 409)
  })

  timed("move the pages", () => {
    _ = call<json.Tree>(api, "PUT", "/page-maps/2", 201, driver.scattering_map())
    _ = call<json.Tree>(api, "POST", "/page-maps/2/apply", 200)
  })

  timed("publish", () => { _ = call<json.Tree>(api, "POST", "/publication", 201) })
  draft = call<Checked>(api, "GET", "/faults", 200).draft

  timed("restart after a kill", () => {
    _ = exec.stop(server, :kill, 0s)
    server = start()
  })

  timed("publish a draft", () => {
    _ = call<json.Tree>(api, "POST", "/publication?draft={draft}", 201)
  })

  timed("list them", () => check_list(api))
  timed("read the edition", () => check_edition(api))
  if exec.stop(server, :term, 30s) is not :exited(0) { panic("the server didn't stop cleanly") }
}
