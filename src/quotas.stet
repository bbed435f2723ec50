// Limits on the whole index. A move and a publication each take all of it in one change to the
// store, so without these it could grow until neither would fit.
import server/http
import server/saved_state { Tx }
import ./state { Entry, State }

const max_headings = 50_000
const max_references = 50_000
const max_cited_pages = 1_000_000
const max_revisions = 1000

// For routes that go through the whole index. The largest takes a few seconds, and with the longest
// paths its faults alone are 75 MB, so a request's usual limits are too low.
pub const whole_index = http.Options { cpu: 20s, memory: 1 << 30 }

// A range counts as all of its pages, since a move looks up each one and may split it there.
pub fn cited_pages(entry: Entry) -> Size { entry.locators.sum(it => it.last - it.first + 1) }

// A request that goes over one gets 409 with its message.
pub fn guard(state: State, edit tx: Tx) {
  tx.guard_rule(
    "headings are within their quota",
    state.headings.size() <= max_headings,
    message: "the index can have at most 50,000 headings",
  )
  tx.guard_rule(
    "references are within their quota",
    state.headings.sum_by(it => it.references, 0) <= max_references,
    message: "the index can have at most 50,000 see-references",
  )
  tx.guard_rule(
    "locators are within their quota",
    state.headings.sum_by(it => it.cited_pages, 0) <= max_cited_pages,
    message: "the index's locators can cover at most 1,000,000 pages in all",
  )
  tx.guard_rule(
    "revisions are within their quota",
    state.revisions.size() <= max_revisions,
    message: "the page map can have at most 1,000 revisions",
  )
}
