// Follows the shop's list of products a page at a time, and keeps track of which of them the index
// has yet to confirm.
//
// Any version that this run sends will do. It's a head of the feed, so it includes every change
// that an earlier run acknowledged, and the later ones rebuild their own entries.

// `next` is the cursor for the following page, if there is one.
pub data ProductPage { products: List<Text>, next: Text? = none }

// Asks for a page of the list.
pub data Listing { cursor: Text? = none }

pub data Progress { done: Size, failing: Size, is_complete: Bool }

pub type Fill {
  pub readonly listing: Listing? = Listing {},  // none once the last page has been read
  seen: Set<Text> = Set(),                      // the products so far, until then

  // Each listed product is in one of these, or is counted as done.
  untried: Set<Text> = Set(),
  failing: Set<Text> = Set(),
  done: Size = 0,
}

pub fn Fill.new() -> Fill { Fill {} }

// Takes the answer to `listing`, and returns the products that it's the first to list.
pub fn Fill.advance(edit self, page: ProductPage) -> List<Text> {
  require @listing is not none

  var added = List<Text>()
  for id in page.products {
    if not @seen.add(id) { continue }
    @untried.add(id)
    added.push(id)
  }

  @listing = if page.next is none { none } else { Listing { cursor: page.next } }
  if page.next is none { @seen = Set() }
  added
}

// Notes that the index has this entry, whatever it was rebuilt for.
pub fn Fill.confirm(edit self, id: Str) {
  if @untried.swap_remove(id) or @failing.swap_remove(id) { @done += 1 }
}

pub fn Fill.note_failure(edit self, id: Str) {
  if @untried.swap_remove(id) { @failing.add(id) }
}

// How many products wait for their first try, or are having it.
pub fn Fill.backlog(self) -> Size { @untried.size }

pub fn Fill.progress(self) -> Progress {
  Progress {
    done: @done,
    failing: @failing.size,
    is_complete: @listing is none and @untried.is_empty() and @failing.is_empty(),
  }
}
