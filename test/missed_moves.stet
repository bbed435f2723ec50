// Runs the built server with a full list of deleted headings, each of which cites as many pages as
// a whole index may. One of them comes back after it has missed many moves of every page.
import json { Json }
import ./driver { call, page_count, start, term, timed }

const range_count = 10_000
const move_count = 201

data Heading is Json { id: Text? = none, layout: Int = 0, term: Text, locators: List<Text> }
data Applied is Json { layout: Int }
data Deleted is Json { id: Text }
data DeletedList is Json { headings: List<Deleted> }

// These overlap, and each has 100 pages.
fn ranges_from(first: Int) -> List<Text> {
  List.filled_by(range_count, at => "{first + at}-{first + at + 99}")
}

fn main() {
  api = driver.client()
  var server = start()

  timed("add and delete the headings", () => {
    for number in 0..=100 {
      sent = Heading { term: term(number), locators: ranges_from(1) }
      id = call<Heading>(api, "POST", "/headings", 201, json.encode(sent)).id else panic("no id")
      driver.delete(api, id, version: 1)
    }
  })

  // Turning the book back to front keeps every range whole, so each move is as much work as the
  // last.
  timed("move the pages", () => {
    rows =
      List.filled_by(page_count, at => "\{\"old\":{at + 1},\"new\":{page_count - at}}").join(",")
    var layout = 0
    for number in 1..=move_count {
      map = "\{\"from_layout\":{layout},\"pages\":[{rows}]}"
      _ = call<json.Tree>(api, "PUT", "/page-maps/{number}", 201, map)
      layout = call<Applied>(api, "POST", "/page-maps/{number}/apply", 200).layout
    }
  })

  driver.kill_and_restart(edit server)

  timed("undo the oldest deletion", () => {
    listed = call<DeletedList>(api, "GET", "/deleted", 200).headings
    if listed.size != 100 { panic("the list isn't full") }
    back = call<Heading>(api, "POST", "/deleted/{listed[99].id}/undo?version=1", 200)
    if back.term != term(1) or back.locators != ranges_from(page_count - range_count - 98) {
      panic("the heading came back wrong")
    }
  })

  driver.stop(server)
}
