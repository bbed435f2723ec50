// The routes for revisions of the page map.
import error
import json { Json }
import server/http { Request, Response, SignedIn, Staff }
import server/verbs { Verbs }
import ./layouts { Stranded, WouldStrand }
import ./page_maps { PageMap }
import ./pages { Locator, Page }
import ./quotas
import ./state { database, Revision, State }
import ./uploads

pub fn add_routes(edit router: http.Router<Text>) {
  claim before http.Router.adds(_, route, _) { route.entry is :staff or not route.writes }

  router.read("GET /page-maps", list)
  router.read("GET /page-maps/:number", show)

  // There's room for a row for every page, even if its JSON is indented by four spaces.
  router.with(http.Options { max_body: pages.max_page * 100 }, group => {
    group.write("PUT /page-maps/:number", upload)
  })

  router.with(quotas.whole_index, group => group.write("POST /page-maps/:number/apply", apply))
}

// A revision is superseded when another one from the same layout is applied in its place.
type Status = pending | applied | superseded

data RevisionView is Json { revision: Int, from_layout: Int, status: Status }

fn view(state: State, number: Int, revision: Revision) -> RevisionView {
  Revision { from_layout, is_applied, .. } = revision
  status: Status = if is_applied {
    :applied
  } else if from_layout == state.layout.stamp {
    :pending
  } else {
    :superseded
  }

  RevisionView { revision: number, from_layout, status }
}

data RevisionList is Json {
  layout: Int,
  last_applied: Int,
  next_revision: Int,
  revisions: List<RevisionView>,
}

fn list(_: SignedIn<Text>, request: Request) -> RevisionList {
  database.read(request, state => RevisionList {
    layout: state.layout.stamp,
    last_applied: state.layout.revision,
    next_revision: uploads.next_number(state),
    revisions: state.revisions.all().map(row => view(state, row.key(), row.value())),
  })
}

data Row { old_page: Page, new_pages: Locator }

Row is Json {
  old_page as "old"
  new_pages as "new"
}

data PageTable is Json { from_layout: Int, pages: List<Row> }

fn show(_: SignedIn<Text>, request: Request, number: Int) -> PageTable {
  database.read(request, state => {
    Revision { from_layout, map, .. } = error.found(state.revisions.get(number))
    PageTable { from_layout, pages: map.map((old_page, new_pages) => Row { old_page, new_pages }) }
  })
}

// The map has every row that was sent, and no others.
spec fn is_as_sent(map: PageMap, rows: [Row]) -> Bool {
  every row: Row { rows.has(row) == (map.get(row.old_page) == row.new_pages) }
}

fn read_map(rows: [Row]) -> PageMap {
  claim if succeeds { is_as_sent(result, rows) }
  claim succeeds == every at in 0..rows.size {
    every earlier in 0..at { rows[earlier].old_page != rows[at].old_page }
  }

  var map = PageMap()
  for done, row in rows {
    invariant every page: Page { map.has(page) == rows[..done].any(it => it.old_page == page) }

    if map.has(row.old_page) {
      fail error.bad_request("old page {row.old_page} is listed twice", code: "repeated_page")
    }

    map[row.old_page] = row.new_pages
  }

  map
}

fn upload(editor: Staff<Text>, request: Request, number: Int, sent: PageTable) -> Response {
  claim before uploads.upload(_, saved_number, from_layout, saved) {
    saved_number == number and from_layout == sent.from_layout and is_as_sent(saved, sent.pages)
  }

  map = read_map(sent.pages)
  database.write(request, editor, (state, _) => {
    is_new = uploads.upload(edit state, number, sent.from_layout, map)
    saved = state.revisions.get(number) else panic("the revision was just uploaded")
    http.json_of(if is_new { 201 } else { 200 }, view(state, number, saved))
  })
}

data Applied is Json { revision: Int, layout: Int, already_applied: Bool }

fn apply(editor: Staff<Text>, request: Request, number: Int) -> Response {
  claim before layouts.apply(_, applied) { applied == number }

  database.write(request, editor, (state, _) => {
    outcome = layouts.apply(edit state, number) catch WouldStrand(refused) {
      return refusal_for(refused)
    }

    already_applied = outcome is :already_applied
    http.json_of(200, Applied { revision: number, layout: state.layout.stamp, already_applied })
  })
}

data Refusal is Json {
  error: Text = "unmapped_pages",
  message: Text = "these headings cite pages that the revision has no row for",
  headings: List<Stranded>,
}

fn refusal_for(take refused: WouldStrand) -> Response {
  http.json(409, json.encode(Refusal { headings: take refused.headings }))
}
