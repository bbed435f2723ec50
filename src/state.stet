// The stored data, and the rules that every change to it has to follow.
import server/saved_state { Tx }
import server/store
import ./pages { Locator }
import ./terms { Term }

// What an indexer writes. Each term in `see` is a see-reference, which may name a heading that
// doesn't exist yet.
pub data Entry { term: Term, locators: List<Locator>, see: List<Term> }

// `version` counts the heading's changes, so it tells a current copy from an outdated one.
pub data Heading { entry: Entry, version: Int }

pub data HeadingIndexes { pub term: store.Index<(Text, Text)> }

HeadingIndexes is store.Indexes<Text, Heading> {
  fn add_keys(edit self, _id: Text, heading: Heading) {
    @term.add_unique(terms.sort_key(heading.entry.term))
  }
}

pub type State {
  // by id
  pub headings: store.Table<Text, Heading, store.InMemory, HeadingIndexes> = store.Table(),
}

pub State is store.Tables

pub const database = saved_state.Database<State>.new()

pub State is saved_state.Stored {
  fn rules(before: State, after: State, edit tx: Tx) {
    // A new field won't compile until it's listed here.
    State { headings } = after

    versions_rise = headings.all_changes(before.headings, (_, old_heading, new_heading) => {
      was = old_heading else return true
      now = new_heading else return true
      now == was or now.version > was.version
    })

    kept_versions = tx.keeps_rule("a heading that changes gets a higher version", versions_rise)
    proved require kept_versions
  }
}
