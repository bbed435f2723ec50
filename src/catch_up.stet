// How a deleted heading's locators catch up with the moves that they missed.
import json { Json }
import ./page_maps
import ./pages { Locator, Page }
import ./state { State }

// The pages of a deleted heading that a revision had no row for, as they were numbered before it.
pub data Loss is Json { revision: Int, pages: List<Locator> } where not pages.is_empty()

pub data CaughtUp { locators: List<Locator>, lost: List<Loss> }

// Takes a deleted heading's locators, from the layout that revision `since` made, through the moves
// that they missed, and says which pages were lost on the way. Revisions are applied in the order
// of their numbers.
pub fn moved_since(state: State, since: Int, locators: [Locator]) -> CaughtUp {
  claim is_moved_since(state, since, locators, result.locators)
  claim names_lost(state, since, state.layout.revision, locators, result.lost)
  claim result.lost.is_empty() == can_be_moved_since(state, since, locators)

  var current = copy locators, lost = List<Loss>()
  for number in since + 1..state.layout.revision + 1 {
    invariant every page: Int {
      page_maps.cites(current, page) == leads_to(state, since, number - 1, locators, page)
    }

    revision = state.revisions.get(number) else panic("revisions are numbered with no gaps")
    if not revision.is_applied { continue }
    pages = page_maps.unmapped(revision.map, current)
    if not pages.is_empty() { lost.push(Loss { revision: number, pages }) }
    current = page_maps.moved(revision.map, current)
  }

  CaughtUp { locators: current, lost }
}

// The revisions after `since`, up to and including `last`, took one of the locators' pages to this
// one. Only those that were applied count.
spec fn leads_to(state: State, since: Int, last: Int, locators: [Locator], page: Int) -> Bool {
  decreases max(last - since, 0)

  if last <= since { return page_maps.cites(locators, page) }
  if state.revisions.row(last) is some(revision) and revision.is_applied {
    any earlier: Page {
      leads_to(state, since, last - 1, locators, earlier)
        and page_maps.sends(revision.map, earlier, page)
    }
  } else {
    leads_to(state, since, last - 1, locators, page)
  }
}

// This revision was applied, and has no row for a page that the locators had reached by then.
spec fn loses(state: State, since: Int, number: Int, locators: [Locator], page: Page) -> Bool {
  state.revisions.row(number) is some(revision)
    and revision.is_applied
    and leads_to(state, since, number - 1, locators, page)
    and not revision.map.has(page)
}

spec fn has_rows_for(state: State, since: Int, number: Int, locators: [Locator]) -> Bool {
  every page: Page { not loses(state, since, number, locators, page) }
}

pub spec fn can_be_moved_since(state: State, since: Int, locators: [Locator]) -> Bool {
  every number in since + 1..state.layout.revision + 1 {
    has_rows_for(state, since, number, locators)
  }
}

// `after` cites all the pages that those of `before` have gone to since then, and no others. With
// no move since, it has the very same locators.
pub spec fn is_moved_since(state: State, since: Int, before: [Locator], after: [Locator]) -> Bool {
  if since >= state.layout.revision { return after == before }
  every page: Int {
    page_maps.cites(after, page) == leads_to(state, since, state.layout.revision, before, page)
  }
}

// `lost` has each revision after `since`, up to and including `last`, that lacked some of the
// locators' pages, with just those pages. The oldest is first, and there are no others.
pub spec fn names_lost(
  state: State,
  since: Int,
  last: Int,
  locators: [Locator],
  lost: [Loss],
) -> Bool {
  (every loss in lost {
    since < loss.revision <= last and is_loss(state, since, locators, loss)
  })
    and (every number in since + 1..last + 1 {
      has_rows_for(state, since, number, locators) or any loss in lost { loss.revision == number }
    })
    and (every at in 1..lost.size { lost[at - 1].revision < lost[at].revision })
}

spec fn is_loss(state: State, since: Int, locators: [Locator], loss: Loss) -> Bool {
  not loss.pages.is_empty() and page_maps.are_apart(loss.pages) and every page: Page {
    page_maps.cites(loss.pages, page) == loses(state, since, loss.revision, locators, page)
  }
}
