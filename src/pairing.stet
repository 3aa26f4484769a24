// Pairs the things in a new save, its items, with the known things that they might be, its
// candidates. Both are given by position. Callers try their strongest evidence first, since a pair
// is never undone.
import error

// Other saves have to wait while these are made.
const max_comparisons = 250_000

// Anyone can add to what a comment is compared with, so only this many count for each. A save that
// has just a few new texts is then never refused.
const max_counted_each = 500

pub fn counted(candidates: Size) -> Size { min(candidates, max_counted_each) }

pub fn check_comparisons(count: Int) {
  if count > max_comparisons {
    fail error.new(422, "this changes too many look-alike comments at once", code: "too_complex")
  }
}

pub type Pairing { pub readonly partners: List<Size?>, taken: Set<Size> }
  claim every candidate in @taken { @partners.has(some(candidate)) }

pub fn Pairing.new(item_count: Size) -> Pairing {
  claim result.partners.size == item_count and result.partners.all(partner => partner is none)

  Pairing { partners: List.filled(item_count, none), taken: Set() }
}

pub fn Pairing.free_items(self) -> List<Size> {
  var free = List<Size>()
  for item, partner in @partners {
    if partner is none { free.push(item) }
  }

  free
}

pub fn Pairing.is_taken(self, candidate: Size) -> Bool {
  claim if result { @partners.has(some(candidate)) }

  @taken.has(candidate)
}

// Does nothing unless both are free.
pub fn Pairing.pair(edit self, item: Size, candidate: Size) {
  if @partners[item] is not none or @taken.has(candidate) { return }
  @partners[item] = candidate
  @taken.add(candidate)
}

// Pairs each free item with the first free candidate that has the item's key among its own.
pub fn Pairing.pair_by_key<I, C, K: Key + Copy + Owned>(
  edit self,
  items: [I],
  candidates: [C],
  item_key: fn(I) -> K?,
  candidate_keys: fn(C) -> List<K>,
) {
  claim @partners.size == old @partners.size
  claim every item, partner in @partners {
    partner == (old @partners)[item]
      or (partner is some(at)
        and at < candidates.size
        and item < items.size
        and item_key(items[item]) is some(key)
        and candidate_keys(candidates[at]).has(key))
  }

  var waiting = Map<K, List<Size>>()  // The first candidate is last.
  for at in reverse 0..candidates.size {
    if @taken.has(at) { continue }
    for key in candidate_keys(candidates[at]) { waiting.get_or_insert(key, []).push(at) }
  }

  for item in @free_items() {
    invariant every key, queue in waiting {
      every c in queue {
        c < candidates.size and candidate_keys(candidates[c]).has(key)
      }
    }

    invariant every i, partner in @partners {
      partner == (old @partners)[i]
        or (partner is some(at)
          and at < candidates.size
          and i < items.size
          and item_key(items[i]) is some(key)
          and candidate_keys(candidates[at]).has(key))
    }

    key = item_key(items[item]) else continue
    edit queue = waiting.get(key) else continue
    while @partners[item] is none and queue.pop() is some(candidate) { @pair(item, candidate) }
  }
}

// Pairs those that have the same key, from the highest score down. A key or a score of none
// rules a pair out, and ties go in order.
pub fn Pairing.pair_by_score<I, C, K: Key + Copy + Owned>(
  edit self,
  items: [I],
  candidates: [C],
  item_key: fn(I) -> K?,
  candidate_key: fn(C) -> K?,
  score: fn(I, C) -> Int?,
) {
  var groups = Map<K, List<Size>>()
  for at, candidate in candidates {
    if @taken.has(at) { continue }
    groups.get_or_insert(candidate_key(candidate) else continue, []).push(at)
  }

  comparisons = @free_items().sum(item => {
    counted(groups.get(item_key(items[item]) else return 0)?.size else 0)
  })

  check_comparisons(comparisons)

  var offers = List<(Int, Size, Size)>()
  for item in @free_items() {
    for candidate in groups.get(item_key(items[item]) else continue) else continue {
      points = score(items[item], candidates[candidate]) else continue
      offers.push((points, item, candidate))
    }
  }

  offers.sort_by_int(offer => -offer.0)
  for (_, item, candidate) in offers { @pair(item, candidate) }
}
