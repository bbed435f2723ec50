// Runs the built server with the longest paths that the quotas allow. One main heading has one
// subheading, and all the rest stand under that, in one circle of references.
import json { Json }
import tasks
import web
import ./driver { call, start, term, timed }
import ./full_index { pieces_of, range_of }

const leaf_count = 49_998
const range_size = 19  // That leaves room in the quota for the two headings that cite every page.

data Heading is Json {
  id: Text? = none,
  version: Int? = none,
  layout: Int = 0,
  parent: Text?? = none,
  term: Text,
  locators: List<Text>,
  see: List<List<Text>> = [],
}

data Listed is Json { id: Text, path: List<Text> }
data Batch is Json { headings: List<Listed>, next: Text? }
data Published is Json { term: Text, locators: List<Text>, subheadings: List<Published> }
data Edition is Json { headings: List<Published> }

fn path(number: Int) -> List<Text> { [term(0), term(0), term(number)] }

fn leaf(parent: Text?, number: Int) -> Heading {
  Heading {
    parent: some(parent),
    term: term(number),
    locators: [range_of(number, range_size)],
    see: [path((number + 1) % leaf_count)],
  }
}

// It cites every page, so it would be slow to copy for each of its subheadings.
fn branch(parent: Text?) -> Heading {
  locators = List.filled_by(driver.page_count, at => "{at + 1}")
  Heading { parent: some(parent), term: term(0), locators }
}

fn add(api: web.Client, heading: Heading) -> Heading {
  call<Heading>(api, "POST", "/headings", 201, json.encode(heading))
}

fn save(api: web.Client, heading: Heading) -> Heading {
  call<Heading>(api, "PUT", "/headings/{heading.id else panic("no id")}", 200, json.encode(heading))
}

fn check_list(api: web.Client) {
  var count = 0, cursor: Text = ""
  loop {
    batch = call<Batch>(api, "GET", "/headings?limit=1000&cursor={cursor}", 200)
    for heading in batch.headings {
      expected = if count < 2 { copy path(0)[..count + 1] } else { path(count - 2) }
      if heading.path != expected { panic("heading {count} is out of place") }
      count += 1
    }

    cursor = batch.next else break
  }

  if count != leaf_count + 2 { panic("some headings aren't listed") }
}

fn check_edition(api: web.Client) {
  edition = call<Edition>(api, "GET", "/publication", 200)
  [top] = edition.headings else panic("there isn't one main heading")
  [middle] = top.subheadings else panic("there isn't one heading under that")
  if middle.subheadings.size != leaf_count { panic("some headings are lost") }
  for number, published in middle.subheadings {
    locators = pieces_of(number, range_size)
    if published != (Published { term: term(number), locators, subheadings: [] }) {
      panic("heading {number} is wrong")
    }
  }
}

fn main() {
  api = driver.client()
  var server = start()

  top = add(api, branch(none))
  middle = add(api, branch(top.id))
  last = add(api, leaf(middle.id, leaf_count - 1))
  timed("add the headings", () => {
    _ = tasks.map_index(leaf_count - 1, max_tasks: 64, number => {
      _ = add(api, leaf(middle.id, number))
    })
  })

  one_too_many = json.encode(Heading { parent: some(top.id), term: "a", locators: [] })
  _ = call<json.Tree>(api, "POST", "/headings", 409, one_too_many)

  first = call<Batch>(api, "GET", "/headings?limit=3", 200).headings[2].id
  driver.delete(api, first, version: 1)

  timed("refile them and put them back", () => {
    refiled = save(api, Heading { ..middle, parent: some(none), term: term(1) })
    _ = save(api, Heading { ..middle, version: refiled.version })
  })

  timed("undo a deletion", () => {
    _ = call<Heading>(api, "POST", "/deleted/{first}/undo?version=1", 200)
  })

  full_index.refuse_circle<List<Text>>(api, leaf_count)
  _ = save(api, Heading { ..last, see: [] })

  full_index.move_pages(api)
  full_index.publish_around_restart(api, edit server)

  timed("list them", () => check_list(api))
  timed("read the edition", () => check_edition(api))
  driver.stop(server)
}
