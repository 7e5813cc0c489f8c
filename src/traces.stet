// Follows references backward from a changed brand or category, a page at a time, to the products
// that refer to it directly or through other categories.
import ./records { Key }

// Asks for a page of the records that refer directly to `target`.
pub data Lookup { target: Key, cursor: Text? = none }

// `next` is the cursor for the following page, if there is one.
pub data Page { referrers: List<Key>, next: Text? = none }

pub data Answer { lookup: Lookup, page: Page }

pub spec fn was_asked(answers: [Answer], lookup: Lookup) -> Bool {
  any answer in answers { answer.lookup == lookup }
}

pub spec fn lists_product(answers: [Answer], id: Str) -> Bool {
  any answer in answers, referrer in answer.page.referrers {
    referrer.kind is :product and referrer.id == id
  }
}

// Whether these answers leave nothing to ask. They have the first page for the changed record and
// for each category that they list, and the page after each one that wasn't the last.
pub spec fn is_exhaustive(answers: [Answer], changed: Key) -> Bool {
  was_asked(answers, Lookup { target: changed })
    and (every answer in answers {
      answer.page.next is none
        or was_asked(answers, Lookup { target: answer.lookup.target, cursor: answer.page.next })
    })
    and every answer in answers, referrer in answer.page.referrers {
      referrer.kind is :product or was_asked(answers, Lookup { target: referrer })
    }
}

pub type Trace {
  // The changed record, and then each category that was found. Those before `done` have had all of
  // their pages read. It's a set so that a cycle of categories comes to an end.
  targets: Set<Key>,
  done: Size = 0,
  cursor: Text? = none,

  // How many referrers the pages have listed, which measures the size of the cascade.
  pub readonly reach: Size = 0,

  pub readonly changed: ProofOnly<Key>,
  pub readonly answers: ProofOnly<List<Answer>> = proof_only([]),  // every call of `advance`
}
  // Each page that's known of has been read, or is still to come.
  claim @done <= @targets.size and @targets.has(@changed)
  claim every answer in @answers, referrer in answer.page.referrers {
    referrer.kind is :product or @targets.has(referrer)
  }
  claim every at in 0..@done { was_asked(@answers, Lookup { target: @targets.key_at(at) }) }
  claim if @cursor is not none {
    @done < @targets.size and was_asked(@answers, Lookup { target: @targets.key_at(@done) })
  }
  claim every answer in @answers {
    answer.page.next is none
      or was_asked(@answers, Lookup { target: answer.lookup.target, cursor: answer.page.next })
      or (answer.page.next == @cursor and answer.lookup.target == @targets.key_at(@done))
  }

pub fn Trace.new(changed: Key) -> Trace {
  claim result.changed == changed and result.answers.is_empty() and not result.is_done()

  Trace { targets: Set.of([changed]), changed: proof_only(changed) }
}

pub fn Trace.is_done(self) -> Bool { @done == @targets.size }

pub fn Trace.lookup(self) -> Lookup {
  require not @is_done()

  Lookup { target: @targets.key_at(@done), cursor: @cursor }
}

// Takes the answer to `lookup`, and returns the ids of the products in it.
pub fn Trace.advance(edit self, page: Page) -> List<Text> {
  require not @is_done()
  claim @answers == old @answers + [Answer { lookup: (old self).lookup(), page }]
  claim @changed == old @changed and @reach == old @reach + page.referrers.size
  claim every id: Text {
    lists_product(@answers, id) == (lists_product(old @answers, id) or result.has(id))
  }

  claim every referrer in page.referrers {
    if referrer.kind is :product { result.has(referrer.id) }
  }

  claim every id in result { page.referrers.has(records.product(id)) }

  // A trace doesn't end while there's a page left to read.
  claim if @is_done() { is_exhaustive(@answers, @changed) }

  @answers = proof_only(@answers + [Answer { lookup: @lookup(), page }])
  var products = List<Text>()
  for at, referrer in page.referrers {
    invariant @targets.size >= old @targets.size
    invariant every i in 0..old @targets.size { @targets.key_at(i) == (old @targets).key_at(i) }
    invariant every seen in page.referrers[..at] { seen.kind is :product or @targets.has(seen) }

    if referrer.kind is :product { products.push(referrer.id) } else { @targets.add(referrer) }
  }

  @reach += page.referrers.size
  @cursor = page.next
  if page.next is none { @done += 1 }
  products
}
