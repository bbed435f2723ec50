// Page numbers, and the locators that cite them.

pub const max_page = 20_000

pub type Page = Int where 1 <= it <= max_page

// A page, written "12", or a range of pages that includes both ends, written "40-43".
pub data Locator { first: Page, last: Page } where first <= last

pub Locator is Ordered

pub Locator is Shown {
  fn text(self) -> Text {
    if @first == @last { "{@first}" } else { "{@first}-{@last}" }
  }
}

pub Locator is FromText {
  is_number = true
  misfit = "must be a page from 1 to 20000, or a range of them such as 40-43"

  fn read(text: Str) -> Locator? {
    (start, end) = text.cut('-')
    first = try read_page(start)
    last = try read_page(end else start)
    if first <= last { Locator { first, last } } else { none }
  }
}

fn read_page(digits: Str) -> Page? { Page.of(try digits.to_u64()) }

// Sorts by page, and drops exact repeats. Neighbors aren't joined, because to an indexer "12, 13"
// is two mentions and "12-13" is one discussion.
pub fn in_page_order(locators: [Locator]) -> List<Locator> {
  claim every locator: Locator { result.has(locator) == locators.has(locator) }
  claim every at in 1..result.size { result[at - 1] < result[at] }

  var ordered = locators.sorted()
  ordered.dedup()
  ordered
}
