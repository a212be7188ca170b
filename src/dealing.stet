// What it means to deal items into numbered bins that lie end to end, as a counting sort does.
//
// Only proofs use this. `bins` has the number of each item's bin.

// How many items are in earlier bins.
pub spec fn start_of(bins: [Int], bin: Int) -> Int { bins.count(each => each < bin) }

// An item goes after the earlier items of its bin.
pub spec fn place_of(bins: [Int], at: Int) -> Int {
  require 0 <= at < bins.size

  start_of(bins, bins[at]) + bins[..at].count_of(bins[at])
}

// Whether the first `done` items are in their places.
pub spec fn is_dealt<T: Exact>(items: [T], bins: [Int], dealt: [T], done: Int) -> Bool {
  0 <= done <= items.size
    and bins.size == items.size
    and dealt.size == items.size
    and every at in 0..done {
      0 <= place_of(bins, at) < dealt.size and identical(dealt[place_of(bins, at)], items[at])
    }
}

// The items of one bin, in the order that they had.
pub spec fn items_in<T: Exact>(items: [T], bins: [Int], bin: Int) -> [T] {
  require bins.size == items.size

  if items.size == 0 { return [] }
  last = items.size - 1
  items_in(items[..last], bins[..last], bin) + if bins[last] == bin { [items[last]] } else { [] }
}

pub proof fn bins_lie_end_to_end(bins: [Int], bin: Int, later: Int) {
  require bin < later
  claim start_of(bins, bin + 1) == start_of(bins, bin) + bins.count_of(bin)
  claim 0 <= start_of(bins, bin) <= start_of(bins, bin + 1) <= start_of(bins, later) <= bins.size
}

pub proof fn starts_are_sums(bins: [Int], counts: [u32]) {
  require every bin in bins { 0 <= bin < counts.size }
  require every bin, count in counts { count == bins.count_of(bin) }
  claim every bin in 0..=counts.size { counts[..bin].sum() == start_of(bins, bin) } by {
    if bin > 0 { bins_lie_end_to_end(bins, bin - 1, bin) }
  }

  claim counts.sum() == bins.size
}

proof fn a_place_is_in_its_bin(bins: [Int], at: Int) {
  require 0 <= at < bins.size
  claim 0
    <= start_of(bins, bins[at])
    <= place_of(bins, at)
    < start_of(bins, bins[at] + 1)
    <= bins.size
}

proof fn places_differ(bins: [Int], earlier: Int, later: Int) {
  require 0 <= earlier < later < bins.size
  claim place_of(bins, earlier) != place_of(bins, later)

  a_place_is_in_its_bin(bins, earlier)
  a_place_is_in_its_bin(bins, later)
  if bins[earlier] == bins[later] {
    count_of_concat(bins[..earlier + 1], bins[earlier + 1..later], bins[later])
  }
}

// Putting the next item in its place overwrites none of the others.
pub proof fn deals_one<T: Exact>(items: [T], bins: [Int], dealt: [T], done: Int) {
  require is_dealt(items, bins, dealt, done), done < items.size
  claim 0 <= place_of(bins, done) < dealt.size
  claim is_dealt(items, bins, dealt.with_item_at(place_of(bins, done), items[done]), done + 1)

  prove every at in 0..done { place_of(bins, at) != place_of(bins, done) } by {
    places_differ(bins, at, done)
  }
}

pub proof fn dealing_loses_nothing<T: Exact>(items: [T], bins: [Int], dealt: [T]) {
  require is_dealt(items, bins, dealt, items.size), items.size > 0
  claim is_permutation(dealt, items)

  spec all = range_list(0, items.size)
  spec places = all.map(at => if 0 <= at < bins.size { place_of(bins, at) } else { 0 })
  prove every later in 0..places.size {
    every earlier in 0..later { places[earlier] != places[later] }
  } by {
    places_differ(bins, earlier, later)
  }

  distinct_places_fill_all(places)
  prove identical(all.map(place => dealt.get(place) else items[0]), dealt)
  prove identical(places.map(place => dealt.get(place) else items[0]), items)
}

proof fn distinct_places_fill_all(places: [Int]) {
  require places.all_distinct(place => place), every place in places { 0 <= place < places.size }
  claim is_permutation(range_list(0, places.size), places)

  pigeonhole_in_range(places, place => place, 0, places.size)
  prove every place in 0..places.size { range_list(0, places.size).count_of(place) == 1 }
}

pub proof fn a_bin_has_its_items<T: Exact>(items: [T], bins: [Int], dealt: [T], bin: Int) {
  require is_dealt(items, bins, dealt, items.size)
  claim 0 <= start_of(bins, bin) <= start_of(bins, bin + 1) <= dealt.size
  claim identical(dealt[start_of(bins, bin)..start_of(bins, bin + 1)], items_in(items, bins, bin))

  bins_lie_end_to_end(bins, bin, bin + 1)
  spec start = start_of(bins, bin)
  prove every done in 0..=items.size {
    start + bins[..done].count_of(bin) <= dealt.size
      and identical(
        dealt[start..start + bins[..done].count_of(bin)],
        items_in(items[..done], bins[..done], bin),
      )
  }
}
