// What it means to deal items into numbered bins that lie end to end, as a counting sort does.
//
// Only proofs use this. `bins` has the number of each item's bin.

// How many items are in earlier bins.
pub spec fn start_of(bins: [Int], bin: Int) -> Int { bins.count(each => each < bin) }

// An item's target is the index that it goes to, after the earlier items of its bin.
pub spec fn target_of(bins: [Int], at: Int) -> Int {
  require 0 <= at < bins.size

  start_of(bins, bins[at]) + bins[..at].count_of(bins[at])
}

// Whether the first `done` items are at their targets.
pub spec fn is_dealt<T: Exact>(items: [T], bins: [Int], dealt: [T], done: Int) -> Bool {
  0 <= done <= items.size
    and bins.size == items.size
    and dealt.size == items.size
    and every at in 0..done {
      0 <= target_of(bins, at) < dealt.size and identical(dealt[target_of(bins, at)], items[at])
    }
}

// The items of one bin, in the order that they had.
pub spec fn items_in<T: Exact>(items: [T], bins: [Int], bin: Int) -> [T] {
  require bins.size == items.size

  if items.size == 0 { return [] }
  last = items.size - 1
  items_in(items[..last], bins[..last], bin) + if bins[last] == bin { [items[last]] } else { [] }
}

pub proof fn bins_lie_end_to_end(bins: [Int], bin: Int, later: Int) {
  require bin < later
  claim start_of(bins, bin + 1) == start_of(bins, bin) + bins.count_of(bin)
  claim 0 <= start_of(bins, bin) <= start_of(bins, bin + 1) <= start_of(bins, later) <= bins.size
}

pub proof fn starts_are_sums(bins: [Int], counts: [u32]) {
  require every bin in bins { 0 <= bin < counts.size }
  require every bin, count in counts { count == bins.count_of(bin) }
  claim every bin in 0..=counts.size { counts[..bin].sum() == start_of(bins, bin) } by {
    if bin > 0 { bins_lie_end_to_end(bins, bin - 1, bin) }
  }

  claim counts.sum() == bins.size
}

proof fn a_target_is_in_its_bin(bins: [Int], at: Int) {
  require 0 <= at < bins.size
  claim 0
    <= start_of(bins, bins[at])
    <= target_of(bins, at)
    < start_of(bins, bins[at] + 1)
    <= bins.size
}

proof fn targets_differ(bins: [Int], earlier: Int, later: Int) {
  require 0 <= earlier < later < bins.size
  claim target_of(bins, earlier) != target_of(bins, later)

  a_target_is_in_its_bin(bins, earlier)
  a_target_is_in_its_bin(bins, later)
  if bins[earlier] == bins[later] {
    count_of_concat(bins[..earlier + 1], bins[earlier + 1..later], bins[later])
  }
}

// Putting the next item at its target overwrites none of the others.
pub proof fn deals_one<T: Exact>(items: [T], bins: [Int], dealt: [T], done: Int) {
  require is_dealt(items, bins, dealt, done), done < items.size
  claim 0 <= target_of(bins, done) < dealt.size
  claim is_dealt(items, bins, dealt.with_item_at(target_of(bins, done), items[done]), done + 1)

  prove every at in 0..done { target_of(bins, at) != target_of(bins, done) } by {
    targets_differ(bins, at, done)
  }
}

pub proof fn dealing_loses_nothing<T: Exact>(items: [T], bins: [Int], dealt: [T]) {
  require is_dealt(items, bins, dealt, items.size), items.size > 0
  claim is_permutation(dealt, items)

  spec all = range_list(0, items.size)
  spec targets = all.map(at => if 0 <= at < bins.size { target_of(bins, at) } else { 0 })
  prove every later in 0..targets.size {
    every earlier in 0..later { targets[earlier] != targets[later] }
  } by {
    targets_differ(bins, earlier, later)
  }

  distinct_targets_fill_all(targets)
  prove identical(all.map(target => dealt.get(target) else items[0]), dealt)
  prove identical(targets.map(target => dealt.get(target) else items[0]), items)
}

proof fn distinct_targets_fill_all(targets: [Int]) {
  require targets.all_distinct(target => target),
    every target in targets { 0 <= target < targets.size }
  claim is_permutation(range_list(0, targets.size), targets)

  pigeonhole_in_range(targets, target => target, 0, targets.size)
  prove every target in 0..targets.size { range_list(0, targets.size).count_of(target) == 1 }
}

pub proof fn a_bin_has_its_items<T: Exact>(items: [T], bins: [Int], dealt: [T], bin: Int) {
  require is_dealt(items, bins, dealt, items.size)
  claim 0 <= start_of(bins, bin) <= start_of(bins, bin + 1) <= dealt.size
  claim identical(dealt[start_of(bins, bin)..start_of(bins, bin + 1)], items_in(items, bins, bin))

  bins_lie_end_to_end(bins, bin, bin + 1)
  spec start = start_of(bins, bin)
  prove every done in 0..=items.size {
    start + bins[..done].count_of(bin) <= dealt.size
      and identical(
        dealt[start..start + bins[..done].count_of(bin)],
        items_in(items[..done], bins[..done], bin),
      )
  }
}
