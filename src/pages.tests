fn locator(text: Str) -> Locator { Locator.read(text) else panic("not a locator") }

fn locators(text: Str) -> List<Locator> { text.words().map(word => locator(word)) }

expect Locator.read("12") == Locator { first: 12, last: 12 }
expect Locator.read("1-20000") == Locator { first: 1, last: 20_000 }

expect Locator.read(each("", "0", "20001", "-3", "3-", "+3", "123-5", "1-2-3", "xii", "1.5"))
  is none

test "a locator reads back from its text" (written: Locator) {
  expect Locator.read("{written}") == written
}

expect in_page_order(locators("13 9-14 12 13 9")) == locators("9 9-14 12 13")
