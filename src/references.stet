// Finds the see-references that would leave a reader lost.
import graph
import json { Json }
import ./state { Entry }
import ./terms { Term }

pub data Reference is Json { heading: Term, see: Term }

// `missing` has the references to a heading that doesn't exist, and `circular` those on a circle.
pub data Faults { missing: List<Reference>, circular: List<Reference> }

pub fn Faults.is_empty(self) -> Bool { @missing.is_empty() and @circular.is_empty() }

spec fn has_heading(entries: [Entry], term: Term) -> Bool {
  any entry in entries { entry.term == term }
}

spec fn refers(entries: [Entry], from: Term, to: Term) -> Bool {
  any entry in entries { entry.term == from and entry.see.has(to) }
}

// A reader can follow references along `trail`, and ends up where they began.
spec fn is_circle(entries: [Entry], trail: [Term]) -> Bool {
  trail.size >= 2
    and trail[0] == trail[trail.size - 1]
    and every at in 1..trail.size { refers(entries, trail[at - 1], trail[at]) }
}

// No reference leads to a missing heading or around in a circle.
pub spec fn is_sound(entries: [Entry]) -> Bool {
  (every entry in entries {
    every target in entry.see { has_heading(entries, target) }
  }) and (every trail: List<Term> { not is_circle(entries, trail) })
}

pub fn faults(entries: [Entry]) -> Faults {
  claim if result.is_empty() { is_sound(entries) }
  claim every it: Reference {
    result.missing.has(it)
      == (refers(entries, it.heading, it.see) and not has_heading(entries, it.see))
  }

  rank = ranks(entries)
  references = all_references(entries)
  missing = references.filter(it => not rank.has(it.see))
  circular = references.filter(it => rank.has(it.see) and rank[it.see] >= rank[it.heading])

  proof if missing.is_empty() and circular.is_empty() {
    falling_ranks_rule_out_circles(entries, rank)
  }

  Faults { missing, circular }
}

fn all_references(entries: [Entry]) -> List<Reference> {
  claim every it: Reference { result.has(it) == refers(entries, it.heading, it.see) }

  entries.flat_map(entry => entry.see.map(see => Reference { heading: entry.term, see }))
}

// Ranks each heading above those that it refers to, except that the headings on a circle share a
// rank. `faults` tests every reference against these, so wrong ranks couldn't hide a circle.
fn ranks(entries: [Entry]) -> Map<Term, Int> {
  claim every term: Term { result.has(term) == has_heading(entries, term) }

  var places = Map<Term, Int>()
  for at, entry in entries { places[entry.term] = at }

  successors = entries.map(entry => entry.see.filter_map(target => places.get(target)))
  components = graph.Graph.of_lists(successors).strongly_connected_components()

  var rank = Map<Term, Int>()
  for at, entry in entries { rank[entry.term] = components.labels[at] }
  rank
}

spec fn ranks_fall(entries: [Entry], rank: Map<Term, Int>) -> Bool {
  every it: Reference {
    if refers(entries, it.heading, it.see) {
      rank.has(it.heading) and rank.has(it.see) and rank[it.see] < rank[it.heading]
    }
  }
}

proof fn falling_ranks_rule_out_circles(entries: [Entry], rank: Map<Term, Int>) {
  require ranks_fall(entries, rank)
  claim every trail: List<Term> { not is_circle(entries, trail) } by {
    if is_circle(entries, trail) { rank_falls_along(entries, rank, trail, trail.size - 1) }
  }
}

proof fn rank_falls_along(entries: [Entry], rank: Map<Term, Int>, trail: [Term], steps: Int) {
  require ranks_fall(entries, rank), is_circle(entries, trail), 1 <= steps < trail.size
  claim rank.has(trail[0]) and rank.has(trail[steps]) and rank[trail[steps]] < rank[trail[0]]

  if steps > 1 { rank_falls_along(entries, rank, trail, steps - 1) }
}
