// The routes by which indexers work on headings.
import error
import json { Json }
import server/http { Created, Reply, Request, Response, SignedIn }
import server/verbs { Verbs }
import ./batches
import ./edits
import ./nesting
import ./pages { Locator }
import ./paths { Name, TermPath, TypedName }
import ./state { database, Entry, Heading, State }
import ./terms { Term, Typed }

pub fn add_routes(edit router: http.Router<Text>) {
  router.read("GET /headings", list)
  router.read("GET /headings/:id", show)
  router.write("POST /headings", create)
  router.write("PUT /headings/:id", update)
  router.write("DELETE /headings/:id", delete)
}

pub data HeadingView {
  id: Text,
  version: Int,
  layout: Int,
  parent: Text?,
  path: TermPath,
  term: Term,
  locators: List<Locator>,
  see: List<Name>,
}

pub HeadingView is Json { writes_null = true }

pub fn view(state: State, id: Str, heading: Heading) -> HeadingView {
  Entry { term, locators, see } = heading.entry
  HeadingView {
    id,
    version: heading.version,
    layout: state.layout.stamp,
    parent: heading.parent,
    path: nesting.path_of(state, heading),
    term,
    locators,
    see: see.map(paths.name_of),
  }
}

type BatchSize = Int where 1 <= it <= 1000

// `starting_at` skips the main headings that sort before it, and `cursor` is an earlier `next`.
data Wanted is http.Query { starting_at: Term? = none, cursor: Text = "", limit: BatchSize = 100 }

data HeadingList { layout: Int, headings: List<HeadingView>, next: Text? }
HeadingList is Json { writes_null = true }

fn list(_: SignedIn<Text>, request: Request, wanted: Wanted) -> HeadingList {
  database.read(request, state => {
    batch = batches.read(state, wanted.starting_at, wanted.cursor, wanted.limit)
    headings = batch.rows.map(((id, heading)) => view(state, id, heading))
    HeadingList { layout: state.layout.stamp, headings, next: batch.next }
  })
}

fn show(_: SignedIn<Text>, request: Request, id: Str) -> HeadingView {
  database.read(request, state => view(state, id, error.found(state.headings.get(id))))
}

const unprintable = "must be 1 to 250 bytes of printable text"

// Puts what an indexer typed into the form that's stored.
fn read_entry(term: Str, locators: [Locator], see: [TypedName]) -> Entry {
  claim succeeds
    == (terms.from_typed(term) is not none
      and every typed in see { paths.from_typed(typed) is not none })
  claim if succeeds { is_as_sent(result, term, locators, see) }

  var targets = see.map(target => error.check_field("see", paths.from_typed(target), unprintable))
  targets.sort_by(target => paths.sort_key(target))
  targets.dedup()
  tidy_term = error.check_field("term", terms.from_typed(term), unprintable)
  Entry { term: tidy_term, locators: pages.in_page_order(locators), see: targets }
}

// The entry has every locator and reference that was sent, and no others.
spec fn is_as_sent(entry: Entry, term: Str, locators: [Locator], see: [TypedName]) -> Bool {
  terms.from_typed(term) == entry.term
    and (every locator: Locator { entry.locators.has(locator) == locators.has(locator) })
    and (every target: TermPath {
      entry.see.has(target) == any typed in see { paths.from_typed(typed) == target }
    })
}

// `layout` has no default, since only the client knows which proofs its page numbers came from.
data NewHeading is Json {
  layout: Int,
  parent: Text? = none,
  term: Typed,
  locators: List<Locator> = [],
  see: List<TypedName> = [],
}

fn create(caller: SignedIn<Text>, request: Request, new: NewHeading) -> Response {
  claim before edits.add(_, _, layout, parent, saved) {
    layout == new.layout
      and parent == new.parent
      and is_as_sent(saved, new.term, new.locators, new.see)
  }

  entry = read_entry(new.term, new.locators, new.see)
  database.write(request, caller, (state, tx) => {
    id = tx.new_id()
    heading = edits.add(edit state, id, new.layout, new.parent, entry)
    Created(view(state, id, heading)).respond()
  })
}

// The lists have no default, so a client that forgets one doesn't erase it. `id` and `path` are
// allowed so that a client can send back the copy that it read.
data EditedHeading is Json {
  id: Text? = none,
  version: Int,
  layout: Int,
  parent: Text?? = none,
  path: json.RawJson? = none,
  term: Typed,
  locators: List<Locator>,
  see: List<TypedName>,
}

fn update(caller: SignedIn<Text>, request: Request, id: Str, edited: EditedHeading) -> Response {
  // It's the client's own version and layout that are checked, and not ones that were read here.
  claim before edits.rewrite(_, saved_id, version, layout, parent, saved) {
    saved_id == id
      and version == edited.version
      and layout == edited.layout
      and parent == edited.parent
      and is_as_sent(saved, edited.term, edited.locators, edited.see)
  }

  if edited.id is some(copied_id) and copied_id != id {
    fail error.bad_request("this is a copy of another heading", code: "wrong_heading")
  }

  entry = read_entry(edited.term, edited.locators, edited.see)
  database.write(request, caller, (state, _) => {
    heading = edits.rewrite(edit state, id, edited.version, edited.layout, edited.parent, entry)
    http.json_of(200, view(state, id, heading))
  })
}

data Seen is http.Query { version: Int }

fn delete(caller: SignedIn<Text>, request: Request, id: Str, seen: Seen) -> Response {
  claim before edits.remove(_, removed_id, version, _) {
    removed_id == id and version == seen.version
  }

  database.write(request, caller, (state, tx) => {
    edits.remove(edit state, id, seen.version, tx.user_id)
    http.empty(204)
  })
}
