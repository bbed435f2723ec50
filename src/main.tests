// Runs long sessions of mixed requests on the server and on a plain model of NOTES.md, and compares
// the two after each one. The model shares no code with the server.
import json { Json }
import random
import server/scenarios { power_loss, start }
import ./scenes { Backup, back_up, person, refusal, restore, with_server }

with scenarios

// With so few of these, headings often clash and refer to each other, and locators often overlap.
const all_terms: List<Text> = ["a", "b", "c", "d"]
const page_count = 9

type Span = (Int, Int)
type Terms = List<Text>

// A heading as a client reads it, and sends it back.
data HeadingCopy {
  id: Text,
  version: Int,
  layout: Int,
  parent: Text?,
  path: List<Text>,
  term: Text,
  locators: List<Text>,
  see: List<json.RawJson>,
}

HeadingCopy is Json { writes_null = true }

// The model's versions and layouts are the numbers of the requests that made them, which no restore
// takes back. It learns from the replies what the server calls each one.
data HeldCopy { shown: HeadingCopy, version: Int, layout: Int }

data ModelHeading {
  id: Text,
  version: Int,
  parent: Text?,
  term: Text,
  spans: List<Span>,
  see: List<Terms>,
}

// Unlike the server, the model moves a deleted heading along with all the others.
data ModelDeletion { heading: ModelHeading, shown: ListedDeletion, lost: List<LostPages> = [] }
data LostPages is Json { revision: Int, pages: List<Text> }
data ListedDeletion is Json { id: Text, version: Int, path: List<Text>, deleted_by: Text }

data ModelRevision { from_layout: Int, map: Map<Int, Span>, is_applied: Bool = false }

// What an editor saw when they read a draft.
data HeldDraft { shown: Text, layout: Int, headings: Text }

data ModelBackup {
  files: Backup,
  layout: Int,
  headings: List<ModelHeading>,
  deleted: List<ModelDeletion>,
  revisions: List<ModelRevision>,
  edition: List<ModelHeading>?,
}

type Model {
  rng: random.Rng,
  request: Int = 0,
  layout: Int = 0,
  headings: List<ModelHeading> = [],
  deleted: List<ModelDeletion> = [],  // The latest first. No session is long enough to fill it.
  revisions: List<ModelRevision> = [],
  edition: List<ModelHeading>? = none,
  backups: List<ModelBackup> = [],
  copies: List<HeldCopy> = [],  // Every state that a heading has been in, the newest last.
  drafts: List<HeldDraft> = [],  // One from after each request, the newest last.
  shown_layouts: Map<Int, Int> = Map.of_pairs([(0, 0)]),  // Every layout that there has been.
}

fn written(spans: [Span]) -> List<Text> {
  spans.map(((first, last)) => if first == last { "{first}" } else { "{first}-{last}" })
}

fn named(paths: [Terms]) -> List<json.RawJson> {
  paths.map(path => if path is [term] { json.encode_raw(term) } else { json.encode_raw(path) })
}

// It's cut off after four terms, since a heading that's under itself has no end of them.
fn path_in(headings: [ModelHeading], heading: ModelHeading) -> Terms {
  var path: Terms = [heading.term], parent = heading.parent
  while path.size < 4 {
    above = headings.first_where(it => parent == it.id) else break
    path.insert(0, above.term)
    parent = above.parent
  }

  path
}

fn tidied<T: Ordered + Equal + Copy + Owned>(items: [T]) -> List<T> {
  var ordered = items.sorted()
  ordered.dedup()
  ordered
}

fn Model.draw_span(edit self, max_pages: Int) -> Span {
  first = 1 + @rng.below(page_count)
  (first, min(first + @rng.below(max_pages), page_count))
}

// It's often that of a heading, but it may lead nowhere.
fn Model.draw_path(edit self) -> Terms {
  if @headings.get(@rng.below(2 * @headings.size + 1)) is some(heading) {
    return path_in(@headings, heading)
  }

  List.filled_by(1 + @rng.below(5) / 2, _ => all_terms[@rng.below(4)])
}

// It may be none, the heading itself, or one that's been deleted or undone.
fn Model.draw_parent(edit self) -> Text? {
  if @rng.below(3) == 0 { return none }
  @draw_copy()?.shown.id
}

fn Model.draw_heading(edit self) -> ModelHeading {
  spans = List.filled_by(@rng.below(3), _ => @draw_span(4))
  see = List.filled_by(@rng.below(5) / 2, _ => @draw_path())
  ModelHeading {
    id: "",
    version: @request,
    parent: @draw_parent(),
    term: all_terms[@rng.below(4)],
    spans: tidied(spans),
    see: tidied(see),
  }
}

// It's usually the current layout, but it may be an earlier or an undone one, or one that never
// was.
fn Model.draw_layout(edit self) -> Int {
  if @rng.below(5) > 0 { return @layout }
  @shown_layouts.keys().get(@rng.below(@shown_layouts.size + 1)) else -1
}

fn Model.shown_layout(self, layout: Int) -> Int { @shown_layouts.get(layout) else -1 }

// It's usually recent, but it may be outdated, undone, or of a heading that's been deleted.
fn Model.draw_copy(edit self) -> HeldCopy? { @copies.get(@copies.size - 1 - @rng.below(4)) }

// Puts the heading in a copy of the index, and says what's then wrong with that.
fn Model.objection_to(self, heading: ModelHeading) -> Text? {
  others = @headings.filter(it => it.id != heading.id)
  tried = others + [heading]
  if heading.parent is some(id) and not tried.any(it => it.id == id) { return "409 missing_parent" }
  if tried.any(it => path_in(tried, it).size > 3) { return "409 bad_nesting" }
  if others.any(it => path_in(tried, it) == path_in(tried, heading)) { return "409 term_taken" }
  none
}

fn Model.add(edit self) {
  (heading, layout) = (@draw_heading(), @draw_layout())
  body = json.object()
    .put("layout", @shown_layout(layout))
    .put("parent", heading.parent)
    .put("term", heading.term)
    .put("locators", written(heading.spans))
    .put("see", named(heading.see))
  reply = person("ann").post("/headings", body.finish())
  if layout != @layout {
    expect refusal(reply) == "409 outdated_layout"
  } else if @objection_to(heading) is some(objection) {
    expect refusal(reply) == objection
  } else {
    expect reply.status() == 201
    @headings.push(ModelHeading { ..heading, id: reply.text_at("id") })
  }
}

fn Model.rewrite(edit self) {
  held = @draw_copy() else return
  var heading = ModelHeading { ..@draw_heading(), id: held.shown.id }
  if @rng.below(2) == 0 { heading.parent = held.shown.parent }
  sent = HeadingCopy {
    ..held.shown,
    parent: heading.parent,
    term: heading.term,
    locators: written(heading.spans),
    see: named(heading.see),
  }

  // If it's left out, the parent of a copy that's current has to stay.
  var body = json.encode(sent)
  if sent.parent == held.shown.parent and @rng.below(2) == 0 {
    body = body.replace("\"parent\":{json.encode(sent.parent)},", "")
  }

  reply = person("bo").put("/headings/{sent.id}", body)

  at = @headings.find_where(it => it.id == sent.id)
  if held.layout != @layout {
    expect refusal(reply) == "409 outdated_layout"
  } else if at is some(place) {
    if @headings[place].version != held.version {
      expect refusal(reply) == "409 outdated_version"
    } else if @objection_to(heading) is some(objection) {
      expect refusal(reply) == objection
    } else {
      expect reply.status() == 200
      @headings[place] = heading
    }
  } else {
    expect reply.status() == 404
  }
}

fn Model.delete(edit self) {
  held = @draw_copy() else return
  deleted_by = if @rng.below(2) == 0 { "bo" } else { "eve" }
  reply = person(deleted_by).delete("/headings/{held.shown.id}?version={held.shown.version}")
  if @headings.find_where(it => it.id == held.shown.id) is some(at) {
    if @headings[at].version != held.version {
      expect refusal(reply) == "409 outdated_version"
    } else if @headings.any(it => it.parent == held.shown.id) {
      expect refusal(reply) == "409 has_subheadings"
    } else {
      expect reply.status() == 204
      shown = ListedDeletion {
        id: held.shown.id,
        version: held.shown.version,
        path: path_in(@headings, @headings[at]),
        deleted_by,
      }

      heading = @headings.remove(at)
      @deleted.insert(0, ModelDeletion { heading, shown })
    }
  } else {
    expect reply.status() == 404
  }
}

// It's usually of a heading that's on the list, but may name any version that the heading has had.
fn Model.undo(edit self) {
  listed_id = @deleted.get(@rng.below(@deleted.size + 1))?.shown.id
  id = listed_id else @draw_copy()?.shown.id else return
  copies = @copies.filter(it => it.shown.id == id)
  held = copies[if @rng.below(2) == 0 { copies.size - 1 } else { @rng.below(copies.size) }]
  query = ["", "&drop_lost=false", "&drop_lost=true", "&drop_lost=true"][@rng.below(4)]
  drops_lost = query == "&drop_lost=true"
  reply = person("ann").post("/deleted/{id}/undo?version={held.shown.version}{query}", "")
  at = @deleted.find_where(it => it.shown.id == id) else {
    expect reply.status() == 404
    return
  }

  heading = ModelHeading { ..@deleted[at].heading, version: @request }
  lost = @deleted[at].lost
  if held.version != @deleted[at].heading.version {
    expect refusal(reply) == "409 outdated_version"
  } else if not lost.is_empty() and not drops_lost {
    expect refusal(reply) == "409 unmapped_pages" and reply.json_at("lost") == json.encode(lost)
  } else if @objection_to(heading) is some(objection) {
    expect refusal(reply) == objection
  } else {
    expect reply.status() == 200
    _ = @deleted.remove(at)
    @headings.push(heading)
    if drops_lost { expect reply.json_at("lost") == json.encode(lost) }
    shown = json.decode_strict<HeadingCopy>(
      if drops_lost { reply.json_at("heading") } else { reply.body }
    )
    expect shown == @read_copy(heading, shown.version)
  }
}

fn Model.upload(edit self) {
  var revision = ModelRevision { from_layout: @draw_layout(), map: Map() }

  // Half of them leave out many of the pages that only deleted headings cite.
  is_sparse = @rng.below(2) == 0
  for page in 1..=page_count {
    is_spare = is_sparse and not @headings.any(it => cites(it.spans, page))
    if @rng.below(if is_spare { 2 } else { 20 }) > 0 { revision.map[page] = @draw_span(2) }
  }

  rows = revision.map.map(
    (page, span) => json.object().put("old", page).put("new", written([span])[0]).finish()
  )
  body = "\{\"from_layout\":{@shown_layout(revision.from_layout)},\"pages\":[{rows.join(",")}]}"
  is_accepted = revision.from_layout == @layout
  expect person("eve").put("/page-maps/{@revisions.size + 1}", body).status()
    == if is_accepted { 201 } else { 409 }
  if is_accepted { @revisions.push(revision) }
}

fn cites(spans: [Span], page: Int) -> Bool { spans.any(((first, last)) => first <= page <= last) }

// Reads off the stretches of marked pages.
fn stretches(is_marked: fn(Int) -> Bool) -> List<Span> {
  var found = List<Span>(), start = 0
  for page in 1..=page_count {
    if not is_marked(page - 1) { start = page }
    if is_marked(page) and not is_marked(page + 1) { found.push((start, page)) }
  }

  found
}

fn lacking(map: Map<Int, Span>, spans: [Span]) -> List<Span> {
  stretches(page => cites(spans, page) and not map.has(page))
}

fn moved(map: Map<Int, Span>, spans: [Span]) -> List<Span> {
  tidied(spans.flat_map(span => {
    stretches(
      new_page => map.any((page, place) => cites([span], page) and cites([place], new_page))
    )
  }))
}

fn Model.apply(edit self) {
  number = @revisions.size - @rng.below(4) / 2
  reply = person("flo").post("/page-maps/{number}/apply", "")
  revision = @revisions.get(number - 1) else {
    expect reply.status() == 404
    return
  }

  if revision.is_applied {
    expect reply.json_at("already_applied") == "true"
  } else if revision.from_layout != @layout {
    expect reply.text_at("error") == "outdated_layout"
  } else if @headings.any(it => not lacking(revision.map, it.spans).is_empty()) {
    expect reply.int_at("headings.size")
      == @headings.count(it => not lacking(revision.map, it.spans).is_empty())
  } else {
    expect reply.json_at("already_applied") == "false"
    for edit heading in @headings {
      heading.spans = moved(revision.map, heading.spans)
      heading.version = @request
    }

    for edit deletion in @deleted {
      pages = written(lacking(revision.map, deletion.heading.spans))
      if not pages.is_empty() { deletion.lost.push(LostPages { revision: number, pages }) }
      deletion.heading.spans = moved(revision.map, deletion.heading.spans)
    }

    @revisions[number - 1].is_applied = true
    @layout = @request

    shown = reply.int_at("layout")
    expect not @shown_layouts.values().has(shown)
    @shown_layouts[@layout] = shown
  }
}

// A reader who starts at `path` may meet a missing heading, or take more than `steps` steps.
fn Model.gets_lost(self, path: Terms, steps: Int) -> Bool {
  heading = @headings.first_where(it => path_in(@headings, it) == path) else return true
  steps < 0 or heading.see.any(target => @gets_lost(target, steps - 1))
}

// Two drafts are the same just if they would make the same edition.
fn Model.read_draft(edit self) {
  draft = HeldDraft {
    shown: person("ann").get("/faults").text_at("draft"),
    layout: @layout,
    headings: published_under(@headings, none).json(),
  }

  for held in @drafts {
    expect (held.shown == draft.shown)
      == (held.layout == draft.layout and held.headings == draft.headings)
  }

  @drafts.push(draft)
}

// It often names a recent draft, which may be outdated or undone.
fn Model.publish(edit self) {
  held = if @rng.below(2) == 0 { none } else { @drafts.get(@drafts.size - 1 - @rng.below(4)) }
  reply = person("eve").post("/publication{held.map(it => "?draft={it.shown}") else ""}", "")
  if held is some(draft)
      and (draft.layout != @layout or draft.headings != published_under(@headings, none).json()) {
    expect refusal(reply) == "409 outdated_draft"
  } else if @headings.any(it => @gets_lost(path_in(@headings, it), @headings.size)) {
    expect refusal(reply) == "409 faulty_references"
  } else {
    expect reply.status() == 201
    @edition = @headings
  }
}

fn Model.take_backup(edit self) {
  @backups.push(ModelBackup {
    files: back_up(),
    layout: @layout,
    headings: @headings,
    deleted: @deleted,
    revisions: @revisions,
    edition: @edition,
  })
}

// It may be any backup, even one that was taken in a stretch which another restore undid.
fn Model.restore_backup(edit self) {
  backup = @backups[@rng.below(@backups.size)]
  restore(backup.files)
  @layout = backup.layout
  @headings = backup.headings
  @deleted = backup.deleted
  @revisions = backup.revisions
  @edition = backup.edition
}

// A version keeps its number for good, and shares it with no other version of its heading.
fn Model.read_copy(edit self, heading: ModelHeading, shown_version: Int) -> HeadingCopy {
  for held in @copies.filter(it => it.shown.id == heading.id) {
    expect (held.shown.version == shown_version) == (held.version == heading.version)
  }

  shown = HeadingCopy {
    id: heading.id,
    version: shown_version,
    layout: @shown_layout(@layout),
    parent: heading.parent,
    path: path_in(@headings, heading),
    term: heading.term,
    locators: written(heading.spans),
    see: named(heading.see),
  }

  _ = @copies.push_unique(HeldCopy { shown, version: heading.version, layout: @layout })
  shown
}

fn filed_under(headings: [ModelHeading], parent: Text?) -> List<ModelHeading> {
  headings.filter(it => it.parent == parent).sorted_by(it => it.term)
}

fn in_reading_order(headings: [ModelHeading], parent: Text?) -> List<ModelHeading> {
  filed_under(headings, parent).flat_map(it => [it] + in_reading_order(headings, it.id))
}

data PublishedHeading is Json {
  term: Text,
  locators: List<Text>,
  see: List<json.RawJson>,
  subheadings: json.RawJson,
}

fn published_under(headings: [ModelHeading], parent: Text?) -> json.RawJson {
  json.encode_raw(filed_under(headings, parent).map(it => PublishedHeading {
    term: it.term,
    locators: written(it.spans),
    see: named(it.see),
    subheadings: published_under(headings, it.id),
  }))
}

// Reads the whole list, in batches of a random size.
fn Model.read_list(edit self) -> List<HeadingCopy> {
  var listed = List<HeadingCopy>(), cursor: Text = ""
  loop {
    batch = person("ann").get("/headings?limit={1 + @rng.below(8)}&cursor={cursor}")
    listed.append(json.decode_strict<List<HeadingCopy>>(batch.json_at("headings")))
    if batch.json_at("next") == "null" { return listed }
    cursor = batch.text_at("next")
  }
}

fn Model.compare(edit self) {
  listed = @read_list()
  expected = in_reading_order(@headings, none)
  expect listed.size == @headings.size and expected.size == @headings.size
  for at, heading in expected { expect listed[at] == @read_copy(heading, listed[at].version) }

  expect person("ann").get("/deleted").json_at("headings")
    == json.encode(@deleted.map(it => it.shown))

  last_applied = @revisions.find_last_where(it => it.is_applied).map(at => at + 1) else 0
  expect person("ann").get("/page-maps").int_at("last_applied") == last_applied

  published = person("ann").get("/publication")
  if @edition is some(headings) {
    expect published.json_at("headings") == published_under(headings, none).json()
  } else {
    expect published.status() == 404
  }
}

test "the server agrees with a plain model, through edits, undos, moves, power cuts and restores" (
  seed: u64,
) {
  set_time_limit(120s)
  with_server(() => {
    var model = Model { rng: random.new(seed) }
    model.take_backup()
    for request in 1..=85 {
      model.request = request
      match model.rng.below(19) {
        0..=2 => model.add()
        3..=5 => model.rewrite()
        6..=7 => model.delete()
        8..=9 => model.undo()
        10..=11 => model.upload()
        12..=13 => model.apply()
        14..=15 => model.publish()
        16 => model.take_backup()
        17 => model.restore_backup()
        else => {
          power_loss()
          start([])
        }
      }

      model.compare()
      model.read_draft()
    }
  })
}
