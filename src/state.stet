// The stored data.
part state_rules

import server/saved_state { Tx }
import server/store
import ./access
import ./deletions
import ./layouts
import ./nesting
import ./outlines
import ./page_maps { PageMap }
import ./pages { Locator }
import ./paths { Level, TermPath }
import ./quotas
import ./references
import ./stamps
import ./terms { Term }

// What an indexer writes. Each path in `see` is a see-reference, which may name a heading that
// doesn't exist yet.
pub data Entry { term: Term, locators: List<Locator>, see: List<TermPath> }

pub Entry is store.Row {
  version = 2

  fn upgrade(take old: FlatEntry) -> Entry { old.with_paths() }
}

// A heading in an edition.
pub data Line { level: Level, entry: Entry }

pub Line is store.Row {
  version = 2

  fn upgrade(take old: FlatEntry) -> Line { Line { level: 1, entry: old.with_paths() } }
}

// What both of those were saved as, while every heading was a main heading.
data FlatEntry { term: Term, locators: List<Locator>, see: List<Term> }

fn FlatEntry.with_paths(take self) -> Entry {
  Entry { term: @term, locators: @locators, see: @see.map(term => TermPath([term])) }
}

// `version` is a stamp that rises with each change, so it tells a current copy from an outdated
// one. `parent` is the id of the heading that this one stands under.
pub data Heading { entry: Entry, version: Int, parent: Text? = none }

// Begins the keys of all the headings that have this parent, and no others.
pub fn sibling_group(parent: Text?) -> Text {
  if parent is some(id) { "/" + id } else { "" }
}

pub fn term_key(parent: Text?, term: Term) -> (Text, Text, Text) {
  (letters, spelling) = terms.sort_key(term)
  (sibling_group(parent), letters, spelling)
}

pub data HeadingIndexes {
  term: store.Index<(Text, Text, Text)>,
  parent: store.Index<Text>,
  // Totals for the quotas, each under the one key 0.
  cited_pages: store.Index<Int>,
  references: store.Index<Int>,
}

HeadingIndexes is store.Indexes<Text, Heading> {
  fn add_keys(edit self, _id: Text, heading: Heading) {
    @term.add_unique(term_key(heading.parent, heading.entry.term))
    if heading.parent is some(id) { @parent.add(id) }
    @cited_pages.add_amount(0, quotas.cited_pages(heading.entry))
    @references.add_amount(0, heading.entry.see.size)
  }
}

// A deleted heading, as it was then. Its pages are in the layout that revision `last_applied` made,
// and no move changes them while it's on the list. A later deletion has a higher `number`.
pub data Deletion {
  number: Int,
  heading: Heading,
  last_applied: Int,
  path: TermPath,
  deleted_by: Text,
}

pub data DeletionIndexes { number: store.Index<Int> }

DeletionIndexes is store.Indexes<Text, Deletion> {
  fn add_keys(edit self, _id: Text, deletion: Deletion) { @number.add(deletion.number) }
}

// Clients know a layout by its stamp. `revision` is the number of the one that made it, or 0, which
// can't serve for that, since after a restore another table may get the same number.
pub data Layout { stamp: Int, revision: Int }

pub Layout is store.Row {
  version = 2

  // A layout used to be saved as one number, which was both.
  fn upgrade(take old: Int) -> Layout { Layout { stamp: old, revision: old } }
}

// A revision of the page map, which leads to a new layout from the one whose stamp it has.
pub data Revision { from_layout: Int, map: PageMap, is_applied: Bool = false }

// The index as it was published. Later edits and moves don't touch it.
pub data Edition { layout: Layout, published_by: Text, published_at: Moment, lines: List<Line> }

// Earlier builds saved the lines under this name.
pub Edition is store.Row { lines as "entries" }

pub type State {
  // by id
  pub readonly headings: store.Table<Text, Heading, store.InMemory, HeadingIndexes> = store.Table(),
  // by the heading's id
  pub readonly deleted: store.Table<Text, Deletion, store.InMemory, DeletionIndexes> =
    store.Table(),
  pub revisions: store.Table<Int, Revision> = store.Table(),  // by number, from 1
  pub layout: Layout = Layout { stamp: 0, revision: 0 },  // the one that every locator is in
  pub editions: store.Table<Int, Edition> = store.Table(),  // by number, and only the last is kept
  pub last_edition: Int = 0,
}

pub State is store.Tables

// These are the only ways to change a heading. They don't test which copy an edit was made from, so
// package.stet keeps them for `edits`, which does, and for a move.
pub fn State.insert_heading(edit self, id: Str, take new: Heading) { @headings.insert(id, new) }
pub fn State.put_heading(edit self, id: Str, take changed: Heading) { @headings.put(id, changed) }
pub fn State.remove_heading(edit self, id: Str) { @headings.remove(id) }

// package.stet keeps these for `edits` and `deletions`.
pub fn State.insert_deletion(edit self, id: Str, take new: Deletion) { @deleted.insert(id, new) }
pub fn State.remove_deletion(edit self, id: Str) { @deleted.remove(id) }

// Each of these says that nothing else differs, including any field that's added later.
pub spec fn State.differs_only_in_headings(self, before: State) -> Bool {
  identical(self, State { ..before, headings: @headings })
}

pub spec fn State.differs_only_in_headings_and_deleted(self, before: State) -> Bool {
  identical(self, State { ..before, headings: @headings, deleted: @deleted })
}

pub spec fn State.differs_only_in_revisions(self, before: State) -> Bool {
  identical(self, State { ..before, revisions: @revisions })
}

pub spec fn State.differs_only_in_editions(self, before: State) -> Bool {
  identical(self, State { ..before, editions: @editions, last_edition: @last_edition })
}

pub const database = saved_state.Database<State>.new()
