// Follows references backward from a changed brand or category, a page at a time, to the products
// that refer to it directly or through other categories.
import ./records { Key }

// Asks for a page of the records that refer directly to `target`.
pub data Lookup { target: Key, cursor: Text? = none }

// `next` is the cursor for the following page, if there is one.
pub data Page { referrers: List<Key>, next: Text? = none }

pub type Trace {
  // The changed record, and then each category that was found. Those before `done` have had all of
  // their pages read. It's a set so that a cycle of categories comes to an end.
  targets: Set<Key>,
  done: Size = 0,
  cursor: Text? = none,

  // How many referrers the pages have listed, which measures the size of the cascade.
  pub readonly reach: Size = 0,
}

pub fn Trace.new(changed: Key) -> Trace { Trace { targets: Set.of([changed]) } }

pub fn Trace.is_done(self) -> Bool { @done == @targets.size }

pub fn Trace.lookup(self) -> Lookup {
  require not @is_done()

  Lookup { target: @targets.key_at(@done), cursor: @cursor }
}

// Takes the answer to `lookup`, and returns the ids of the products in it.
pub fn Trace.advance(edit self, page: Page) -> List<Text> {
  require not @is_done()

  var products = List<Text>()
  for referrer in page.referrers {
    if referrer.kind is :product { products.push(referrer.id) } else { @targets.add(referrer) }
  }

  @reach += page.referrers.size
  @cursor = page.next
  if page.next is none { @done += 1 }
  products
}
