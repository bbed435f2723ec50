// Goes through the headings in reading order, a batch at a time.
import codec
import json
import ./nesting
import ./paths { TermPath }
import ./state { Entry, Heading, sibling_group, State }
import ./terms { Term }

// A batch of large headings ends early, so that no reply is huge.
const max_batch_bytes = 1 << 20

pub data Batch { rows: List<(Text, Heading)> = [], bytes: Int = 0, next: Text? = none }

// Skips the main headings that sort before `starting_at`, and everything up to the cursor.
pub fn read(state: State, starting_at: Term?, cursor: Str, limit: Int) -> Batch {
  start = starting_at.map(term => terms.sort_key(term).0) else ""
  var batch = Batch {}
  batch.fill(state, parent: none, start, passed: read_cursor(cursor), limit)
  batch
}

// Adds all that stands under `parent` and comes after `passed`, which is a path from there down.
fn Batch.fill(edit self, state: State, parent: Text?, start: Str, passed: [Term], limit: Int) {
  group = sibling_group(parent)
  (letters, term) = passed.first().map(first => terms.sort_key(first)) else ("", "")
  siblings = state.headings.all_by(it => it.term).under(group)
  for row in siblings.from((group, start)).from((group, letters, term)) {
    heading = row.value()
    is_passed = passed.first() == heading.entry.term
    if not is_passed { @add(state, row.key(), heading, limit) }
    if @next is not none { return }

    // allow(may-not-terminate): each call goes down a level, and there are only three
    @fill(state, row.key(), "", if is_passed { passed[1..] } else { [] }, limit)
  }
}

// If there's no room for the heading, this ends the batch instead. There's always room for one.
fn Batch.add(edit self, state: State, id: Str, take heading: Heading, limit: Int) {
  if @rows.last() is some((_, last)) and (@rows.size >= limit or @bytes >= max_batch_bytes) {
    @next = cursor_at(nesting.path_of(state, last))
    return
  }

  @bytes += weight(heading.entry)
  @rows.push((id, heading))
}

// Roughly the memory that its lists take.
fn weight(entry: Entry) -> Int {
  16 * entry.locators.size + entry.see.sum(path => path.sum(term => 24 + term.size))
}

// A cursor has a path and not an id, so it keeps its place if its heading is refiled or deleted.
fn cursor_at(path: TermPath) -> Text { codec.base64_url(json.encode(path)) }

// Anything that isn't a cursor gets the first batch, which repeats headings but skips none.
fn read_cursor(cursor: Str) -> List<Term> {
  bytes = codec.from_base64_exact(cursor, codec.base64_url_safe) else return []
  json.try_decode<TermPath>(bytes.utf8() else return []) else []
}
