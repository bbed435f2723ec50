// The stored data, and the rules that every change to it has to follow.
import server/saved_state { Tx }
import server/store
import ./pages { Locator }
import ./terms { Term }

// What an indexer writes. Each term in `see` is a see-reference, which may name a heading that
// doesn't exist yet.
pub data Entry { term: Term, locators: List<Locator>, see: List<Term> }

pub data Heading { entry: Entry }

pub data HeadingIndexes { pub term: store.Index<(Text, Text)> }

HeadingIndexes is store.Indexes<Text, Heading> {
  fn add_keys(edit self, _id: Text, heading: Heading) {
    @term.add_unique(terms.sort_key(heading.entry.term))
  }
}

pub type State {
  // by id
  pub headings: store.Table<Text, Heading, store.InMemory, HeadingIndexes> = store.Table(),
}

pub State is store.Tables

pub const database = saved_state.Database<State>.new()

pub State is saved_state.Stored {
  fn rules(_before: State, after: State, edit _tx: Tx) {
    // A new field won't compile until it's listed here.
    State { headings: _ } = after
  }
}
