// Publishing the index, and reading what was published.
import error
import json { Json }
import server/http { Request, Response, SignedIn, Staff }
import server/verbs { Verbs }
import ./drafts
import ./nesting
import ./outlines { Listing }
import ./pages { Locator }
import ./paths { Name }
import ./quotas
import ./references { Faults, Reference }
import ./state { database, Edition, Heading, Line, State }
import ./terms { Term }

pub fn add_routes(edit router: http.Router<Text>) {
  claim before http.Router.adds(_, route, _) { route.entry is :staff or not route.writes }

  router.with(quotas.whole_index, group => {
    group.read("GET /faults", list_faults)
    group.read("GET /publication", show)
    group.write("POST /publication", create)
  })
}

// Replaces the last edition with the index as it stands. It's refused if the editor named another
// draft, or else with the `Faults` of an index that has any.
fn publish(edit state: State, draft: Text?, editor: Str, now: Moment) {
  claim if draft is some(named)
      and named != drafts.name_of((old state).layout, listings_of(old state)) {
    fails error.Error(_)
  } else if references.is_sound(listings_of(old state)) {
    succeeds
  } else {
    fails Faults(found) and found == references.faults(listings_of(old state))
  }

  claim if fails { identical(state, old state) }
  claim if succeeds {
    state.editions.row(state.last_edition) is some(edition)
      and outlines.listings_in(edition.lines) == listings_of(old state)
      and edition.layout == (old state).layout
      and references.is_sound(outlines.listings_in(edition.lines))
      and edition.published_by == editor
      and edition.published_at == now
      and state.last_edition == (old state).last_edition + 1
  }

  // What's saved is the draft that was named.
  claim if succeeds and draft is some(named) {
    state.editions.row(state.last_edition) is some(edition)
      and named == drafts.name_of(edition.layout, outlines.listings_in(edition.lines))
  }

  // The headings, the revisions and the layout stay as they were.
  claim state.differs_only_in_editions(old state)

  listings = listings_of(state)
  if draft is some(named) and named != drafts.name_of(state.layout, listings) {
    fail error.conflict("this isn't a draft of the index as it stands", code: "outdated_draft")
  }

  faults = references.faults(listings)
  if not faults.is_empty() { fail faults }

  lines = outlines.lines_of(listings)
  state.editions.remove(state.last_edition)
  state.last_edition += 1
  edition = Edition { layout: state.layout, published_by: editor, published_at: now, lines }
  state.editions.insert(state.last_edition, edition)
}

// What every heading says, in reading order.
fn listings_of(state: State) -> List<Listing> {
  claim every listing: Listing {
    result.has(listing) == any id: Text {
      state.headings.row(id) is some(heading) and is_listing_of(state, heading, listing)
    }
  }

  claim result.size == state.headings.count_in(:all)

  headings = state.headings.all().values()
  spec all = headings
  var listings = List<Listing>()
  for at, heading in take headings {
    invariant listings.size == at
    invariant every done in 0..at { is_listing_of(state, all[done], listings[done]) }

    listings.push(listing_of(state, heading))
  }

  listings.sort_by(listing => paths.sort_key(listing.path))
  listings
}

spec fn is_listing_of(state: State, heading: Heading, listing: Listing) -> Bool {
  nesting.is_path_of(state, heading, listing.path)
    and listing.locators == heading.entry.locators
    and listing.see == heading.entry.see
}

fn listing_of(state: State, take heading: Heading) -> Listing {
  claim is_listing_of(state, old heading, result)

  path = nesting.path_of(state, heading)
  Listing { path, locators: take heading.entry.locators, see: take heading.entry.see }
}

data ReferenceView is Json { heading: Name, see: Name }

// The headings are in reading order already, but one's references may have been saved in an earlier
// build's order.
fn view_references(found: [Reference]) -> List<ReferenceView> {
  found
    .chunks_by(it => it.heading)
    .flat_map(from_one => from_one.sorted_by(it => paths.sort_key(it.see)))
    .map(it => ReferenceView { heading: paths.name_of(it.heading), see: paths.name_of(it.see) })
}

data FaultsView is Json { draft: Text, missing: List<ReferenceView>, circular: List<ReferenceView> }

// Indexers can't publish, but they're the ones who mend the faults.
fn list_faults(_: SignedIn<Text>, request: Request) -> FaultsView {
  database.read(request, state => {
    listings = listings_of(state)
    Faults { missing, circular } = references.faults(listings)
    draft = drafts.name_of(state.layout, listings)
    FaultsView { draft, missing: view_references(missing), circular: view_references(circular) }
  })
}

data Published is Json { edition: Int, layout: Int }

data Checked { draft: Text? = none }

// So `?draft=`, as from a script whose variable wasn't set, is refused like any other wrong draft.
Checked is http.Query { null_is_none = false }

fn create(editor: Staff<Text>, request: Request, checked: Checked) -> Response {
  claim before publish(_, draft, _, _) { draft == checked.draft }

  database.write(request, editor, (state, tx) => {
    publish(edit state, checked.draft, tx.user_id, tx.now) catch Faults(faults) {
      return refusal_for(faults)
    }

    http.json_of(201, Published { edition: state.last_edition, layout: state.layout.stamp })
  })
}

data Refusal is Json {
  error: Text = "faulty_references",
  message: Text = "these see-references lead to a missing heading or around in a circle",
  missing: List<ReferenceView>,
  circular: List<ReferenceView>,
}

fn refusal_for(faults: Faults) -> Response {
  (missing, circular) = (view_references(faults.missing), view_references(faults.circular))
  http.json(409, json.encode(Refusal { missing, circular }))
}

data PublishedHeading is Json {
  term: Term,
  locators: List<Locator>,
  see: List<Name>,
  subheadings: List<PublishedHeading>,
}

// A heading has under it all the lines that follow, up to the next at its own level.
fn view_lines(lines: [Line]) -> List<PublishedHeading> {
  var views = List<PublishedHeading>(), rest = lines
  while rest.first() is some(Line { level, entry }) {
    below = rest[1..]
    end = below.find_where(it => it.level <= level) else below.size
    views.push(PublishedHeading {
      term: entry.term,
      locators: entry.locators,
      see: entry.see.map(paths.name_of),
      // allow(may-not-terminate): each call goes down a level, and there are only three
      subheadings: view_lines(below[..end]),
    })

    rest = below[end..]
  }

  views
}

data EditionView is Json {
  edition: Int,
  layout: Int,
  last_applied: Int,
  published_by: Text,
  published_at: Moment,
  headings: List<PublishedHeading>,
}

fn show(_: SignedIn<Text>, request: Request) -> Response {
  database.read(request, state => {
    Edition { layout, published_by, published_at, lines } =
      error.found(state.editions.get(state.last_edition))
    edition = EditionView {
      edition: state.last_edition,
      layout: layout.stamp,
      last_applied: layout.revision,
      published_by,
      published_at,
      headings: view_lines(lines),
    }

    http.json(200, json.encode_deep(edition) catch _ { panic("there are just three levels") })
  })
}
