// How locators move when the book is laid out again.
import ./pages { Locator, Page }

// Where the text of each old page went. That's a range if it now runs over several pages.
pub type PageMap = Map<Page, Locator>

spec fn cites(locators: [Locator], page: Int) -> Bool {
  any locator in locators { locator.first <= page <= locator.last }
}

spec fn sends(map: PageMap, old_page: Page, new_page: Int) -> Bool {
  map.get(old_page) is some(place) and place.first <= new_page <= place.last
}

// The map has every page that these locators cite.
pub spec fn covers(map: PageMap, locators: [Locator]) -> Bool {
  every page: Page {
    if cites(locators, page) { map.has(page) }
  }
}

// `after` cites all of the pages that the pages of `before` went to, and no others.
pub spec fn is_moved(map: PageMap, before: [Locator], after: [Locator]) -> Bool {
  every new_page: Int {
    cites(after, new_page) == any page: Page { cites(before, page) and sends(map, page, new_page) }
  }
}

// Returns none if the map lacks a page that's cited. Each locator moves by itself, so two that
// become neighbors stay two.
pub fn moved(map: PageMap, locators: [Locator]) -> List<Locator>? {
  claim (result is not none) == covers(map, locators)
  claim if result is some(after) { is_moved(map, locators, after) }

  var after = List<Locator>()
  for at, locator in locators {
    invariant covers(map, locators[..at]) and is_moved(map, locators[..at], after)

    after.append(unbroken_runs(try places_of(map, locator)))
  }

  pages.in_page_order(after)
}

// The cited pages that the map lacks.
pub fn unmapped(map: PageMap, locators: [Locator]) -> List<Locator> {
  claim every page: Page {
    cites(result, page) == (cites(locators, page) and not map.has(page))
  }

  claim result.is_empty() == covers(map, locators)

  var lacking = List<Locator>()
  for at, locator in locators {
    for page in locator.first..locator.last + 1 {
      invariant every other: Page {
        cites(lacking, other)
          == ((cites(locators[..at], other) or locator.first <= other < page)
            and not map.has(other))
      }

      if not map.has(page) { lacking.push(Locator { first: page, last: page }) }
    }
  }

  unbroken_runs(lacking)
}

// Looks up every page of a range, and not just its ends, since new pages may have come between.
fn places_of(map: PageMap, locator: Locator) -> List<Locator>? {
  claim (result is not none) == covers(map, [locator])
  claim if result is some(places) { is_moved(map, [locator], places) }

  var places = List<Locator>()
  for page in locator.first..locator.last + 1 { places.push(try map.get(page)) }
  places
}

// Joins the places that touch or overlap, so a range is only split where it has a gap.
fn unbroken_runs(places: [Locator]) -> List<Locator> {
  claim every page: Int { cites(result, page) == cites(places, page) }
  claim every at in 1..result.size { result[at - 1].last + 1 < result[at].first }

  ordered = places.sorted_by(place => place.first)
  var runs = List<Locator>()
  for at, place in ordered {
    invariant every page: Int { cites(runs, page) == cites(ordered[..at], page) }
    invariant if runs.size > 0 {
      at > 0 and runs[runs.size - 1].first <= ordered[at - 1].first
    }

    if runs.last() is some(run) and place.first <= run.last + 1 {
      runs[runs.size - 1] = Locator { first: run.first, last: max(run.last, place.last) }
    } else {
      runs.push(place)
    }
  }

  runs
}
