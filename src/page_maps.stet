// How locators move when the book is laid out again.
import ./pages { Locator, Page }

// Where the text of each old page went. That's a range if it now runs over several pages.
pub type PageMap = Map<Page, Locator>

pub spec fn cites(locators: [Locator], page: Int) -> Bool {
  any locator in locators { locator.first <= page <= locator.last }
}

pub spec fn sends(map: PageMap, old_page: Page, new_page: Int) -> Bool {
  map.get(old_page) is some(place) and place.first <= new_page <= place.last
}

// The map has every page that these locators cite.
pub spec fn covers(map: PageMap, locators: [Locator]) -> Bool {
  every page: Page {
    if cites(locators, page) { map.has(page) }
  }
}

// `after` cites all of the pages that the pages of `before` went to, and no others.
pub spec fn is_moved(map: PageMap, before: [Locator], after: [Locator]) -> Bool {
  every new_page: Int {
    cites(after, new_page) == any page: Page { cites(before, page) and sends(map, page, new_page) }
  }
}

// One of the locator's pages went to `new_page`.
spec fn lands_on(map: PageMap, locator: Locator, new_page: Int) -> Bool {
  any page: Page {
    locator.first <= page <= locator.last and sends(map, page, new_page)
  }
}

// The locator's pages went to every page of `piece`, and to neither of the pages next to it.
spec fn is_piece_of(map: PageMap, locator: Locator, piece: Locator) -> Bool {
  (every page in piece.first..piece.last + 1 { lands_on(map, locator, page) })
    and not lands_on(map, locator, piece.first - 1)
    and not lands_on(map, locator, piece.last + 1)
}

// `after` has the pieces of each locator, and nothing else. So a range is split at its gaps and
// nowhere else, and the pieces of two locators are never joined.
pub spec fn is_split_at_gaps(map: PageMap, before: [Locator], after: [Locator]) -> Bool {
  every piece: Locator {
    after.has(piece) == any locator in before { is_piece_of(map, locator, piece) }
  }
}

// Leaves out the pages that the map lacks, which `unmapped` lists. Each locator moves by itself, so
// two that become neighbors stay two.
pub fn moved(map: PageMap, locators: [Locator]) -> List<Locator> {
  claim is_moved(map, locators, result)
  claim is_split_at_gaps(map, locators, result)
  claim every at in 1..result.size { result[at - 1] < result[at] }

  var after = List<Locator>()
  for at, locator in locators {
    invariant is_moved(map, locators[..at], after)

    after.append(pieces_of(map, locator))
  }

  pages.in_page_order(after)
}

// `lacking` has all the cited pages that the map lacks, and no others.
pub spec fn lists_unmapped(map: PageMap, locators: [Locator], lacking: [Locator]) -> Bool {
  every page: Page {
    cites(lacking, page) == (cites(locators, page) and not map.has(page))
  }
}

pub fn unmapped(map: PageMap, locators: [Locator]) -> List<Locator> {
  claim lists_unmapped(map, locators, result)
  claim result.is_empty() == covers(map, locators)
  claim are_apart(result)

  cited = unbroken_runs(locators)  // So a page is looked up once, however many ranges have it.
  var lacking = List<Locator>()
  for at, locator in cited {
    for page in locator.first..locator.last + 1 {
      invariant every other: Page {
        cites(lacking, other)
          == ((cites(cited[..at], other) or locator.first <= other < page) and not map.has(other))
      }

      if not map.has(page) { lacking.push(Locator { first: page, last: page }) }
    }
  }

  unbroken_runs(lacking)
}

fn pieces_of(map: PageMap, locator: Locator) -> List<Locator> {
  claim is_moved(map, [locator], result)
  claim every piece: Locator { result.has(piece) == is_piece_of(map, locator, piece) }

  unbroken_runs(places_of(map, locator))
}

// Looks up every page of a range, and not just its ends, since new pages may have come between.
fn places_of(map: PageMap, locator: Locator) -> List<Locator> {
  claim is_moved(map, [locator], result)

  var places = List<Locator>()
  for page in locator.first..locator.last + 1 {
    invariant every new_page: Int {
      cites(places, new_page)
        == any done: Page { locator.first <= done < page and sends(map, done, new_page) }
    }

    if map.get(page) is some(place) { places.push(place) }
  }

  places
}

// Joins the places that touch or overlap, so a range is only split where it has a gap.
fn unbroken_runs(places: [Locator]) -> List<Locator> {
  claim every page: Int { cites(result, page) == cites(places, page) }
  claim are_apart(result)
  claim every run: Locator { result.has(run) == is_run(places, run) }

  ordered = places.sorted_by(place => place.first)
  var runs = List<Locator>()
  for at, place in ordered {
    invariant every page: Int { cites(runs, page) == cites(ordered[..at], page) }
    invariant if runs.size > 0 {
      at > 0 and runs[runs.size - 1].first <= ordered[at - 1].first
    }

    if runs.last() is some(run) and place.first <= run.last + 1 {
      runs[runs.size - 1] = Locator { first: run.first, last: max(run.last, place.last) }
    } else {
      runs.push(place)
    }
  }

  prove every run: Locator { runs.has(run) == is_run(runs, run) } by { runs_are_whole(runs, run) }
  runs
}

// They're in page order, with a gap between any two.
pub spec fn are_apart(runs: [Locator]) -> Bool {
  every later in 0..runs.size {
    every at in 0..later { runs[at].last + 1 < runs[later].first }
  }
}

// The locators cite every page of `run`, and neither of the pages next to it.
spec fn is_run(locators: [Locator], run: Locator) -> Bool {
  (every page in run.first..run.last + 1 { cites(locators, page) })
    and not cites(locators, run.first - 1)
    and not cites(locators, run.last + 1)
}

proof fn runs_are_whole(runs: [Locator], run: Locator) {
  require are_apart(runs)
  claim runs.has(run) == is_run(runs, run)

  if is_run(runs, run) {
    if runs.first_where(it => it.first <= run.first <= it.last) is some(found) {
      prove not cites(runs, found.last + 1)
    }
  }
}
