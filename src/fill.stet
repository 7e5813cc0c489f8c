// Follows the shop's list of products a page at a time, and keeps track of which of them the index
// has yet to confirm.
//
// Any version that this run sends will do. It's a head of the feed, so it includes every change
// that an earlier run acknowledged, and the later ones rebuild their own entries.

// `next` is the cursor for the following page, if there is one.
pub data ProductPage { products: List<Text>, next: Text? = none }

// Asks for a page of the list.
pub data Listing { cursor: Text? = none }

pub data Answer { listing: Listing, page: ProductPage }

// What's left to ask after these answers.
spec fn listing_after(answers: [Answer]) -> Listing? {
  last = answers.last() else return Listing {}
  if last.page.next is some(next) { Listing { cursor: next } } else { none }
}

pub data Progress { done: Size, failing: Size, is_complete: Bool }

pub type Fill {
  pub readonly listing: Listing? = Listing {},  // none once the last page has been read
  seen: Set<Text> = Set(),                      // the products so far, until then

  // Each listed product is in one of these, or is counted as done.
  untried: Set<Text> = Set(),
  failing: Set<Text> = Set(),
  done: Size = 0,

  pub readonly answers: ProofOnly<List<Answer>> = proof_only([]),  // every call of `advance`
  listed: ProofOnly<List<Text>> = proof_only([]),  // the products in them, once each
  pub readonly confirmed: ProofOnly<List<Text>> = proof_only([]),  // every call of `confirm`
}
  // The pages are read in turn from the first, and only the shop's word ends the list.
  claim @listing == listing_after(@answers)
  claim every at, answer in @answers { listing_after(@answers[..at]) == answer.listing }
  claim every id: Text { @listed.has(id) == @has_listed(id) }
  claim @listing is none or every id: Text { @seen.has(id) == @listed.has(id) }

  // Each listed product is waited for until it's confirmed, and is counted once.
  claim every id in @listed { @is_waiting(id) or @confirmed.has(id) }
  claim every id in @untried { @listed.has(id) and not @failing.has(id) }
  claim every id in @failing { @listed.has(id) }
  claim every id in @listed { @listed.count(other => other == id) == 1 }
  claim @done + @untried.size + @failing.size == @listed.size

  claim every method except [advance] { identical(@answers, old @answers) }
  claim every method except [confirm] { @confirmed == old @confirmed }

pub spec fn Fill.has_listed(self, id: Str) -> Bool {
  any answer in @answers { answer.page.products.has(id) }
}

pub spec fn Fill.is_waiting(self, id: Str) -> Bool { @untried.has(id) or @failing.has(id) }

pub fn Fill.new() -> Fill { Fill {} }

// Takes the answer to `listing`, and returns the products that it's the first to list.
pub fn Fill.advance(edit self, page: ProductPage) -> List<Text> {
  claim old @listing is some(listing) and @answers == old @answers + [Answer { listing, page }]
  claim every id: Text {
    result.has(id) == (page.products.has(id) and not (old self).has_listed(id))
  }

  claim every id: Text {
    @is_waiting(id) == ((old self).is_waiting(id) or result.has(id))
  }

  listing = @listing else panic("there's a page to read")
  @answers = proof_only(@answers + [Answer { listing, page }])
  var added = List<Text>()
  for at, id in page.products {
    invariant @listed == old @listed + added
    invariant every other: Text {
      added.has(other) == (page.products[..at].has(other) and not (old @listed).has(other))
    }

    invariant every other: Text {
      @untried.has(other) == ((old @untried).has(other) or added.has(other))
    }

    if not @seen.add(id) { continue }
    @listed = proof_only(@listed + [id])
    @untried.add(id)
    added.push(id)
  }

  @listing = if page.next is none { none } else { Listing { cursor: page.next } }
  if page.next is none { @seen = Set() }
  added
}

// Notes that the index has this entry, whatever it was rebuilt for.
pub fn Fill.confirm(edit self, id: Str) {
  claim @confirmed == old @confirmed + [id]
  claim every other: Text {
    @is_waiting(other) == (other != id and (old self).is_waiting(other))
  }

  @confirmed = proof_only(@confirmed + [id])
  if @untried.swap_remove(id) or @failing.swap_remove(id) { @done += 1 }
}

pub fn Fill.note_failure(edit self, id: Str) {
  claim every other: Text { @is_waiting(other) == (old self).is_waiting(other) }

  if @untried.swap_remove(id) { @failing.add(id) }
}

// How many products wait for their first try, or are having it.
pub fn Fill.backlog(self) -> Size { @untried.size }

pub fn Fill.progress(self) -> Progress {
  // It's complete exactly when the last page has been read and nothing is waited for.
  claim result.is_complete
    == (@answers.last() is some(last)
      and last.page.next is none
      and every id: Text { not @is_waiting(id) })
  claim if result.is_complete {
    result.done == @listed.size and every id: Text { not @has_listed(id) or @confirmed.has(id) }
  }

  Progress {
    done: @done,
    failing: @failing.size,
    is_complete: @listing is none and @untried.is_empty() and @failing.is_empty(),
  }
}
