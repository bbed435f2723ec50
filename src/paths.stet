// A heading's path, which is the terms from its main heading down to itself.
import json { Json }
import ./terms { Term, Typed }

pub const max_levels = 3

pub type Level = Int where 1 <= it <= max_levels

pub type TermPath = List<Term> where 1 <= it.size <= max_levels, "must have 1 to 3 terms"

// Sorts in reading order, since a list comes just before those that begin with it.
pub fn sort_key(path: TermPath) -> List<(Text, Text)> { path.map(term => terms.sort_key(term)) }

// How a reference or a fault shows a heading: a main one as its term, and any other as its path.
pub type Name = term(Term) | path(TermPath)
pub Name is Json { tag = :untagged }

pub fn name_of(path: TermPath) -> Name {
  if path is [term] { :term(term) } else { :path(path) }
}

pub type TypedPath = List<Typed> where 1 <= it.size <= max_levels, "must have 1 to 3 terms"

// A name as it's sent, which may also be a path of one term.
pub type TypedName = term(Typed) | path(TypedPath)
pub TypedName is Json { tag = :untagged }

// Tidies each term, and returns none if any is refused.
pub fn from_typed(name: TypedName) -> TermPath? {
  claim match name {
    :term(typed) => is_tidied([typed], result)
    :path(typed) => is_tidied(typed, result)
  }

  match name {
    :term(typed) => tidied([typed])
    :path(typed) => tidied(typed)
  }
}

spec fn is_tidied(typed: [Typed], path: TermPath?) -> Bool {
  tidy = path else return any term in typed { terms.from_typed(term) is none }
  tidy.size == typed.size and every at, term in typed { terms.from_typed(term) == tidy[at] }
}

fn tidied(typed: TypedPath) -> TermPath? {
  claim is_tidied(typed, result)

  var path = List<Term>()
  for term in typed { path.push(try terms.from_typed(term)) }
  TermPath(path)
}

expect from_typed(each(TypedName.term(" cats"), TypedName.path(["cats "]))) == ["cats"]
expect from_typed(:path(["cats", " "])) is none
