# Notes

## Open questions
- **Can a new layout cut a page?** The spec doesn't say what becomes of a locator whose page isn't
  in the page map. Dropping it loses work, and leaving it keeps an old number, so the revision
  can't be applied until those locators are removed or a fuller revision is uploaded.
- **Which headings are at fault in a circle?** The refusal names those on the circle. It doesn't
  name one that only leads into it, since breaking the circle mends that one too.
- **Does the book have pages in roman numerals, or the index subheadings?** The spec names neither,
  so pages are whole numbers and headings are flat.

## What must always hold
1. A reader of the published index is never sent to a missing heading, or around in a circle.
2. A refused publication names the headings at fault, and a sound index is never refused.
3. A page-map revision moves every locator exactly once, however often it's sent and by whom.
4. After a move, a heading cites the pages that its old pages went to: all of them, and no others.
5. An edit from an outdated copy never overwrites a colleague's work or brings back old page
   numbers.
6. Only editors upload page maps, apply them and publish. Nobody without a token sees anything.
7. Work that the service has acknowledged survives a crash.
