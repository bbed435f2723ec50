// The steps that largest.stet and deepest.stet both take, with an index that's at its quotas.
import exec
import json { Json }
import tasks
import web
import ./driver { call, page_count, timed }

// The one locator of the heading with this number, before the move.
pub fn range_of(number: Int, size: Int) -> Text {
  "{first_page(number)}-{first_page(number) + size - 1}"
}

// The locators that `move_pages` should make of that range.
pub fn pieces_of(number: Int, size: Int) -> List<Text> {
  List.filled_by(size, at => scattered(first_page(number) + at)).sorted().map(page => "{page}")
}

fn first_page(number: Int) -> Int { 10_001 + number % 500 * 20 }

// Sends neighboring pages far apart, so that every range falls into single pages.
fn scattered(page: Int) -> Int { page * 7 % page_count + 1 }

data Reference<Name> { heading: Name, see: Name }

Reference<Name: Json> is Json
data Faults<Name> { missing: List<Reference<Name>>, circular: List<Reference<Name>> }

Faults<Name: Json> is Json

// `Name` is how the faults should show a heading: as a term, or as a path.
pub fn refuse_circle<Name: Json + Owned + Equal>(api: web.Client, size: Int) {
  timed("refuse the circle", () => {
    listed = call<Faults<Name>>(api, "GET", "/faults", 200)
    refused = call<Faults<Name>>(api, "POST", "/publication", 409)
    if refused.circular.size != size or listed != refused {
      panic("the circle isn't named in full")
    }
  })
}

data Applied is Json { already_applied: Bool }

// The first revision strands every heading. The second scatters every page, and is applied twice at
// once.
pub fn move_pages(api: web.Client) {
  timed("refuse an empty page map", () => {
    _ = call<json.Tree>(api, "PUT", "/page-maps/1", 201, `{"from_layout":0,"pages":[]}`)
    _ = call<json.Tree>(api, "POST", "/page-maps/1/apply", 409)
  })

  timed("move the pages", () => {
    _ = call<json.Tree>(api, "PUT", "/page-maps/2", 201, scattering_map())
    replies = tasks.map_index(2, _ => call<Applied>(api, "POST", "/page-maps/2/apply", 200))
    if replies.count(it => it.already_applied) != 1 { panic("the revision wasn't applied once") }
  })
}

fn scattering_map() -> Text {
  rows = List.filled_by(page_count, at => "\{\"old\":{at + 1},\"new\":{scattered(at + 1)}}")
  "\{\"from_layout\":0,\"pages\":[{rows.join(",")}]}"
}

data Checked is Json { draft: Text }

pub fn publish_around_restart(api: web.Client, edit server: exec.Child) {
  timed("publish", () => { _ = call<json.Tree>(api, "POST", "/publication", 201) })
  draft = call<Checked>(api, "GET", "/faults", 200).draft
  driver.kill_and_restart(edit server)

  timed("publish a draft", () => {
    _ = call<json.Tree>(api, "POST", "/publication?draft={draft}", 201)
  })
}
