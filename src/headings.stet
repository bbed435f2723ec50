// The routes by which indexers work on headings.
import error
import json { Json }
import server/http { Created, Reply, Request, Response, SignedIn }
import server/verbs { Verbs }
import ./pages { Locator }
import ./state { database, Entry, Heading }
import ./terms { Term }

pub fn add_routes(edit router: http.Router<Text>) {
  router.read("GET /headings", list)
  router.read("GET /headings/:id", show)
  router.write("POST /headings", create)
}

data HeadingView is Json { id: Text, term: Term, locators: List<Locator>, see: List<Term> }

fn view(id: Str, heading: Heading) -> HeadingView {
  Entry { term, locators, see } = heading.entry
  HeadingView { id, term, locators, see }
}

type PageSize = Int where 1 <= it <= 1000

// `starting_at` skips the headings that sort before it, and `cursor` is an earlier reply's `next`.
data Wanted is http.Query { starting_at: Term? = none, cursor: Text = "", limit: PageSize = 100 }

data HeadingList { headings: List<HeadingView>, next: Text? }
HeadingList is Json { writes_null = true }

fn list(_: SignedIn<Text>, request: Request, wanted: Wanted) -> HeadingList {
  start = wanted.starting_at.map(term => terms.sort_key(term).0) else ""
  database.read(request, state => {
    rows = state.headings.all_by(it => it.term).from((start, ""))
    page = rows.page(wanted.cursor, wanted.limit, (id, heading) => view(id, heading))
    HeadingList { headings: page.items, next: page.next }
  })
}

fn show(_: SignedIn<Text>, request: Request, id: Str) -> HeadingView {
  database.read(request, state => view(id, error.found(state.headings.get(id))))
}

// Puts what an indexer typed into the form that's stored.
fn read_entry(term: Str, locators: [Locator], see: [Term]) -> Entry {
  var targets = see.map(target => read_term("see", target))
  targets.sort_by(target => terms.sort_key(target))
  targets.dedup()
  Entry { term: read_term("term", term), locators: pages.in_page_order(locators), see: targets }
}

fn read_term(field: Str, typed: Str) -> Term {
  error.check_field(field, terms.from_typed(typed), "must be 1 to 250 bytes of printable text")
}

data NewHeading is Json { term: Term, locators: List<Locator> = [], see: List<Term> = [] }

fn create(caller: SignedIn<Text>, request: Request, new: NewHeading) -> Response {
  entry = read_entry(new.term, new.locators, new.see)
  database.write(request, caller, (state, tx) => {
    id = tx.new_id()
    heading = Heading { entry }
    if state.headings.has_conflict(id, heading) {
      fail error.conflict("another heading has this term", code: "term_taken")
    }

    state.headings.insert(id, heading)
    Created(view(id, heading)).respond()
  })
}
