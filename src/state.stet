// The stored data, and the rules that every change to it has to follow.
import server/saved_state { Tx }
import server/store
import ./access
import ./deletions
import ./layouts
import ./nesting
import ./outlines
import ./page_maps { PageMap }
import ./pages { Locator }
import ./paths { Level, TermPath }
import ./quotas
import ./references
import ./stamps
import ./terms { Term }

// What an indexer writes. Each path in `see` is a see-reference, which may name a heading that
// doesn't exist yet.
pub data Entry { term: Term, locators: List<Locator>, see: List<TermPath> }

pub Entry is store.Row {
  version = 2

  fn upgrade(take old: FlatEntry) -> Entry { old.with_paths() }
}

// A heading in an edition.
pub data Line { level: Level, entry: Entry }

pub Line is store.Row {
  version = 2

  fn upgrade(take old: FlatEntry) -> Line { Line { level: 1, entry: old.with_paths() } }
}

// What both of those were saved as, while every heading was a main heading.
data FlatEntry { term: Term, locators: List<Locator>, see: List<Term> }

fn FlatEntry.with_paths(take self) -> Entry {
  Entry { term: @term, locators: @locators, see: @see.map(term => TermPath([term])) }
}

// `version` is a stamp that rises with each change, so it tells a current copy from an outdated
// one. `parent` is the id of the heading that this one stands under.
pub data Heading { entry: Entry, version: Int, parent: Text? = none }

// Begins the keys of all the headings that have this parent, and no others.
pub fn sibling_group(parent: Text?) -> Text {
  if parent is some(id) { "/" + id } else { "" }
}

pub fn term_key(parent: Text?, term: Term) -> (Text, Text, Text) {
  (letters, spelling) = terms.sort_key(term)
  (sibling_group(parent), letters, spelling)
}

pub data HeadingIndexes {
  term: store.Index<(Text, Text, Text)>,
  parent: store.Index<Text>,
  // Totals for the quotas, each under the one key 0.
  cited_pages: store.Index<Int>,
  references: store.Index<Int>,
}

HeadingIndexes is store.Indexes<Text, Heading> {
  fn add_keys(edit self, _id: Text, heading: Heading) {
    @term.add_unique(term_key(heading.parent, heading.entry.term))
    if heading.parent is some(id) { @parent.add(id) }
    @cited_pages.add_amount(0, quotas.cited_pages(heading.entry))
    @references.add_amount(0, heading.entry.see.size)
  }
}

// A deleted heading, as it was then. Its pages are in the layout that revision `last_applied` made,
// and no move changes them while it's on the list. A later deletion has a higher `number`.
pub data Deletion {
  number: Int,
  heading: Heading,
  last_applied: Int,
  path: TermPath,
  deleted_by: Text,
}

pub data DeletionIndexes { number: store.Index<Int> }

DeletionIndexes is store.Indexes<Text, Deletion> {
  fn add_keys(edit self, _id: Text, deletion: Deletion) { @number.add(deletion.number) }
}

// Clients know a layout by its stamp. `revision` is the number of the one that made it, or 0, which
// can't serve for that, since after a restore another table may get the same number.
pub data Layout { stamp: Int, revision: Int }

pub Layout is store.Row {
  version = 2

  // A layout used to be saved as one number, which was both.
  fn upgrade(take old: Int) -> Layout { Layout { stamp: old, revision: old } }
}

// A revision of the page map, which leads to a new layout from the one whose stamp it has.
pub data Revision { from_layout: Int, map: PageMap, is_applied: Bool = false }

// The index as it was published. Later edits and moves don't touch it.
pub data Edition { layout: Layout, published_by: Text, published_at: Moment, lines: List<Line> }

// Earlier builds saved the lines under this name.
pub Edition is store.Row { lines as "entries" }

pub type State {
  // by id
  pub readonly headings: store.Table<Text, Heading, store.InMemory, HeadingIndexes> = store.Table(),
  // by the heading's id
  pub readonly deleted: store.Table<Text, Deletion, store.InMemory, DeletionIndexes> =
    store.Table(),
  pub revisions: store.Table<Int, Revision> = store.Table(),  // by number, from 1
  pub layout: Layout = Layout { stamp: 0, revision: 0 },  // the one that every locator is in
  pub editions: store.Table<Int, Edition> = store.Table(),  // by number, and only the last is kept
  pub last_edition: Int = 0,
}

pub State is store.Tables

// These are the only ways to change a heading. They don't test which copy an edit was made from, so
// package.stet keeps them for `edits`, which does, and for a move.
pub fn State.insert_heading(edit self, id: Str, take new: Heading) { @headings.insert(id, new) }
pub fn State.put_heading(edit self, id: Str, take changed: Heading) { @headings.put(id, changed) }
pub fn State.remove_heading(edit self, id: Str) { @headings.remove(id) }

// package.stet keeps these for `edits` and `deletions`.
pub fn State.insert_deletion(edit self, id: Str, take new: Deletion) { @deleted.insert(id, new) }
pub fn State.remove_deletion(edit self, id: Str) { @deleted.remove(id) }

// Each of these says that nothing else differs, including any field that's added later.
pub spec fn State.differs_only_in_headings(self, before: State) -> Bool {
  identical(self, State { ..before, headings: @headings })
}

pub spec fn State.differs_only_in_headings_and_deleted(self, before: State) -> Bool {
  identical(self, State { ..before, headings: @headings, deleted: @deleted })
}

pub spec fn State.differs_only_in_revisions(self, before: State) -> Bool {
  identical(self, State { ..before, revisions: @revisions })
}

pub spec fn State.differs_only_in_editions(self, before: State) -> Bool {
  identical(self, State { ..before, editions: @editions, last_edition: @last_edition })
}

pub const database = saved_state.Database<State>.new()

pub State is saved_state.Stored {
  fn rules(before: State, after: State, edit tx: Tx) {
    // A new field won't compile until it's listed here.
    State { headings, deleted, revisions, layout, editions, last_edition } = after

    versions_rise = headings.all_changes(before.headings, (id, old_heading, new_heading) => {
      now = new_heading else return true
      if old_heading is some(was) { return now == was or now.version > was.version }
      deletion = before.deleted.get(id) else return true
      now.version > deletion.heading.version
    })

    kept_versions = tx.keeps_rule("a heading that changes gets a higher version", versions_rise)
    proved require kept_versions

    // An undo relies on this to know which moves a heading has missed.
    listed_as_it_was = deleted.all_changes(before.deleted, (id, old_deletion, new_deletion) => {
      now = new_deletion else return true
      if old_deletion is some(was) { return now == was }
      before.headings.get(id) == now.heading and now.last_applied == before.layout.revision
    })

    kept_deletions = tx.keeps_rule("a deleted heading is listed as it was", listed_as_it_was)
    proved require kept_deletions

    // So an editor who applies a revision gets the table that they saw.
    revisions_are_fixed = revisions.all_changes(
      before.revisions,
      (_, old_revision, new_revision) => {
        was = old_revision else return true
        new_revision == Revision { ..was, is_applied: true }
      },
    )

    kept_revisions = tx.keeps_rule("a revision changes only by being applied", revisions_are_fixed)
    proved require kept_revisions

    layout_follows = layout == before.layout
      or (layout.stamp > before.layout.stamp
        and layout.revision > before.layout.revision
        and before.revisions.get(layout.revision) is some(pending)
        and pending.from_layout == before.layout.stamp
        and not pending.is_applied
        and revisions.get(layout.revision)?.is_applied == true)

    kept_layout =
      tx.keeps_rule("the layout only moves on, by a revision made from it", layout_follows)
    proved require kept_layout

    // Otherwise a revision could be used up without moving anything.
    applied_is_layout = revisions.all_changes(
      before.revisions,
      (number, old_revision, new_revision) => {
        is_newly_applied = new_revision?.is_applied == true and old_revision?.is_applied != true
        not is_newly_applied or (layout.revision == number and layout != before.layout)
      },
    )

    kept_applied =
      tx.keeps_rule("a revision is applied only as the layout moves to it", applied_is_layout)
    proved require kept_applied

    // The layout changes only along with every locator. Testing this would repeat the whole move,
    // so it's proved of every route and never run.
    if not tx.skips_proof {
      proved require layout == before.layout
        or (before.revisions.row(layout.revision) is some(applied)
          and layouts.all_are_moved(applied.map, before, after))
    }

    editions_are_sound = editions.all_changes(before.editions, (_, _, new_edition) => {
      edition = new_edition else return true
      references.faults(outlines.listings_in(edition.lines)).is_empty()
    })

    kept_sound = tx.keeps_rule("an edition has no faulty references", editions_are_sound)
    proved require kept_sound

    only_headings_change = last_edition == before.last_edition
      and editions.all_changes(before.editions, (_, _, _) => false)
      and layout == before.layout
      and revisions.all_changes(before.revisions, (_, _, _) => false)
    is_editor = tx.role >= access.editor_role
    tx.guard_rule("an indexer changes only headings", is_editor or only_headings_change)

    if not tx.skips_proof {
      proved require if before.is_well_numbered() { after.is_well_numbered() }
      proved require if nesting.is_sound(before) { nesting.is_sound(after) }
      proved require if deletions.is_sound(before) { deletions.is_sound(after) }
    }

    stamps_fit = layout.stamp <= stamps.max_stamp
      and headings.all_new_values(before.headings, it => it.version, it => it <= stamps.max_stamp)
    tx.guard_rule(
      "versions and layouts stay below 2^53",
      stamps_fit,
      message: "a version or a layout can't reach 2^53",
    )

    quotas.guard(after, edit tx)
  }
}

// Revisions are numbered from 1 with no gaps, and one from the current layout comes after the one
// that made that layout. `layouts.apply` would panic on one that didn't.
spec fn State.is_well_numbered(self) -> Bool {
  count = @revisions.count_in(:all)
  @layout.revision <= count and every number: Int {
    if @revisions.row(number) is some(revision) {
      1 <= number <= count
        and revision.from_layout <= @layout.stamp
        and (revision.from_layout < @layout.stamp or number > @layout.revision)
    } else {
      number < 1 or number > count
    }
  }
}

pub proof fn new_state_is_well_numbered() { claim State {}.is_well_numbered() }

// That covers a new index, and data from before there were subheadings.
pub proof fn flat_state_is_soundly_nested(flat: State) {
  require every id: Text {
    if flat.headings.row(id) is some(heading) { heading.parent is none }
  }

  claim nesting.is_sound(flat)
}

// That covers a new index, and data from before deletions were listed.
pub proof fn empty_list_is_sound(state: State) {
  claim deletions.is_sound(State { ..state, deleted: State {}.deleted })
}
