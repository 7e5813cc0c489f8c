// Decides when a change may be acknowledged. For most, that's once it's finished, which means that
// the entries that were found for it are current. But a category's search reads one branch at a
// time, so it can miss a product or a subcategory that moves meanwhile. The move's own change
// rebuilds those entries, and so the category's change is held until that one has finished too.
//
// The feed doesn't say which changes are moves. So it's held for a window of the feed: all changes
// to products and categories that were made while its search ran. A moved subcategory's search can
// miss a move in turn, so the window grows to the end of the first search of each category in it.
//
// That's enough. Take a product's path to the category at the start of the window, and the first
// record on it that changed in the window, or else the category itself. The path up to that record
// stood throughout one of its searches, which therefore found the product.
//
// It also comes to an end. Only a category's first change makes the window grow, and a change
// finishes whether or not it's held, so two changes can't hold each other.
import sorted { SortedMap }
import ./records { Key, Position }

// The changes after `start`, up to and including `end`.
data Window { start: Position, end: Position }

// A search that was made for these changes. `start` is the feed's head from before it began.
data Search { changes: List<Position>, start: Position }

// `search_end` is the feed's head from after its search had ended.
data CategoryChange { id: Text, search_end: Position? = none }

pub type Gate {
  unfinished: SortedMap<Position, ()> = SortedMap(),  // only the changes to products and categories

  // The changes to categories whose windows haven't closed, and whether each has finished.
  held: Map<Position, Bool> = Map(),
  categories: SortedMap<Position, CategoryChange> = SortedMap(),  // from the first held change on

  // A page that was already on its way may not show a move that a search missed. So a search that
  // has ended waits for the next read to start, and gets its window from that read's page.
  before_read: List<Search> = [],
  during_read: List<Search> = [],
  windows: Map<Window, List<Position>> = Map(),

  // The changes that may be acknowledged, in the order that they became so.
  pub readonly due: List<Position> = [],

  added: ProofOnly<List<Position>> = proof_only([]),  // all that was ever in `unfinished`
  pub readonly finished: ProofOnly<List<Position>> = proof_only([]),  // all that `finish` was given
  pub readonly handed_over: ProofOnly<List<Position>> = proof_only([]),  // all that has left `due`
}
  // Only a change that has finished is due, and none that has is lost.
  claim every change in @due { @finished.has(change) }
  claim every change in @handed_over { @finished.has(change) }
  claim every change, is_finished in @held { not is_finished or @finished.has(change) }
  claim every change in @finished {
    @held.get(change) == true or @due.has(change) or @handed_over.has(change)
  }

  // Only `close_windows` ends a hold, and it knows of every change that may be a move.
  claim @unfinished.is_valid() and @categories.is_valid()
  claim every change in @added { @unfinished.has(change) or @finished.has(change) }
  claim every method except [close_windows, let_go] {
    every change, _ in old @held { @held.has(change) }
  }

  // Only a category's change is ever held.
  claim every method except [add] {
    every change, _ in @held { (old @held).has(change) }
  }

  claim every method except [finish] { @finished == old @finished }
  claim every method except [take_due] { @handed_over == old @handed_over }

// Whether the change is known as one that may be a move, and is held if it's to a category.
pub spec fn Gate.has_noted(self, record: Key, change: Position) -> Bool {
  match record.kind {
    :brand => true
    :product => @added.has(change)
    :category => @added.has(change) and @held.has(change)
  }
}

spec fn Window.has(self, change: Position) -> Bool { @start < change <= @end }

// Whether the window's changes have all been read, and have finished if they may be moves.
spec fn Gate.has_finished(self, window: Window, cursor: Position) -> Bool {
  (window.end <= window.start or window.end <= cursor)
    and every change in @added { not window.has(change) or @finished.has(change) }
}

// Whether this category was searched for a change in the window, and that had ended by `end`.
spec fn Gate.was_searched(self, id: Str, window: Window, end: Position) -> Bool {
  any change in @categories.entries() {
    window.has(change.key)
      and change.value.id == id
      and change.value.search_end is some(search_end)
      and search_end <= end
  }
}

spec fn Gate.were_all_searched(self, window: Window, end: Position) -> Bool {
  every change in @categories.entries() {
    not window.has(change.key) or @was_searched(change.value.id, window, end)
  }
}

pub fn Gate.new() -> Gate { Gate {} }

// Notes a change that was read from the feed.
pub fn Gate.add(edit self, record: Key, change: Position) {
  claim @has_noted(record, change)
  claim every held, _ in @held {
    (old @held).has(held) or (held == change and record.kind is :category)
  }

  claim every key: Key, other: Position {
    if (old self).has_noted(key, other) { @has_noted(key, other) }
  }

  if record.kind is :brand { return }  // A brand refers to nothing, so it can't move.
  @added = proof_only(@added + [change])
  _ = @unfinished.put(change, ())
  if record.kind is :category {
    _ = @held.get_or_insert(change, false)
    _ = @categories.put(change, CategoryChange { id: record.id })
  }
}

// Notes that the search for these changes to a category has read its last page.
pub fn Gate.end_search(edit self, take changes: List<Position>, start: Position) {
  @before_read.push(Search { changes, start })
}

pub fn Gate.start_feed_read(edit self) { @during_read.append(replace(edit @before_read, [])) }

pub fn Gate.finish_feed_read(edit self, head: Position) {
  for search in replace(edit @during_read, []) {
    for change in search.changes {
      edit known = @categories.get(change) else panic("a held change is remembered")
      known.search_end = head
    }

    @windows.get_or_insert(Window { start: search.start, end: head }, []).extend(search.changes)
  }
}

// Notes that the entries that were found for these changes are current.
pub fn Gate.finish(edit self, changes: [Position]) {
  claim @finished == old @finished + changes

  for change in changes {
    @finished = proof_only(@finished + [change])
    _ = @unfinished.remove(change)
    if @held.has(change) { @held[change] = true } else { @due.push(change) }
  }
}

// Closes each window that has nothing left to wait for. `cursor` is the last change that was read.
pub fn Gate.close_windows(edit self, cursor: Position) {
  claim every change, _ in old @held {
    @held.has(change) or any window, changes in old @windows {
      changes.has(change)
        and (old self).has_finished(window, cursor)
        and (old self).were_all_searched(window, window.end)
    }
  }

  for window, changes in replace(edit @windows, Map()) {
    end = @end_of_searches(window, cursor)
    if end == window.end {
      for change in changes { @let_go(change) }
    } else {
      @windows.get_or_insert(Window { ..window, end: end else window.end }, []).extend(changes)
    }
  }

  // A window starts after its own change, so none can hold the changes before the first held one.
  while @categories.first() is some(first) and not @held.has(first.key) {
    _ = @categories.pop_first()
  }
}

// Returns how far the window has to reach, to cover the first search of each category in it.
// Returns none until all of its changes have been read and have finished.
fn Gate.end_of_searches(self, window: Window, cursor: Position) -> Position? {
  claim if result is some(end) {
    end >= window.end and @has_finished(window, cursor) and @were_all_searched(window, end)
  }

  if window.start < window.end and cursor < window.end { return none }
  if @unfinished.iter().greater_than(window.start).at_most(window.end).any((_, _) => true) {
    return none
  }

  var end = window.end, seen = Set<Str>()
  for change in @categories.iter().greater_than(window.start).at_most(window.end) {
    invariant every later in _rest.remaining() {
      window.has(later.key) and @categories.entries().has(later)
    }

    invariant every known in @categories.entries() {
      not window.has(known.key) or seen.has(known.value.id) or _rest.remaining().has(known)
    }

    if seen.add(change.value.id) { end = max(end, try change.value.search_end) }
  }

  end
}

fn Gate.let_go(edit self, change: Position) {
  is_finished = @held.swap_remove(change) else panic("a change has one window")
  if is_finished { @due.push(change) }
}

pub fn Gate.take_due(edit self) -> List<Position> {
  claim result == old @due and @due.is_empty() and @handed_over == old @handed_over + result

  @handed_over = proof_only(@handed_over + @due)
  replace(edit @due, [])
}
