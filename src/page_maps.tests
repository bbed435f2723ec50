fn locator(text: Str) -> Locator { Locator.read(text) else panic("not a locator") }

// The first of `places` is where page 1 went, and so on.
fn move(places: Str, locators: Str) -> Text {
  var map = Map<Page, Locator>()
  for at, place in places.words().list() { map[at + 1] = locator(place) }
  after = moved(map, locators.words().map(word => locator(word)))
  after.map(locator => "{locator}").join(" ")
}

test "a page moves once, even to a page that the map moves too" {
  expect move("2 3 4", "1") == "2"
  expect move("2 1", "1") == "2"
}

test "a range stays whole while its pages do" {
  expect move("5 6 7", "1-3") == "5-7"
  expect move("7 6 5", "1-3") == "5-7"
  expect move("5-6 6-8 7", "1-3") == "5-8"
  expect move("5 5 5", "1-3") == "5"
}

test "a range is split where other pages come between" {
  expect move("1 2 11 12", "1-4") == "1-2 11-12"
  expect move("1 90 3", "1-3") == "1 3 90"
}

test "separate mentions stay separate, unless they land on the same page" {
  expect move("5 6", "1 2") == "5 6"
  expect move("5 5", "1 2") == "5"
}

test "just the pages that the map has are moved" {
  expect move("5 6", "3") == "" and move("5 6", "1 3") == "5" and move("5 6", "1-3") == "5-6"
  expect move("", "") == ""
}
