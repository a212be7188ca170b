// Why dealing a chunk's keys by level gives each level its own keys.
part of levels

proof fn dealt_keys_have_levels(
  chunk: SortedChunk,
  tree: Octree,
  form: Form,
  sorted: [Key],
  dealt: [Key],
) {
  spec bins = levels_of(tree, form, sorted)

  require 0 < sorted.size <= 1 << 48, dealing.is_dealt(sorted, bins, dealt, sorted.size)
  require every level, start in chunk.level_starts { start == dealing.start_of(bins, level) }

  claim chunk.has_levels(tree, form, sorted, dealt)

  first_key_is_alone(tree, form, sorted)
  prove every level in 0..=tree.last_level() {
    (start, end) = (chunk.level_starts[level], chunk.level_end(tree, level, dealt.size))
    start <= end <= dealt.size and dealt[start..end] == dealing.items_in(sorted, bins, level)
  } by {
    dealing.a_bin_has_its_items(sorted, bins, dealt, level)
  }
}

proof fn first_key_is_alone(tree: Octree, form: Form, sorted: [Key]) {
  spec bins = levels_of(tree, form, sorted)

  require sorted.size > 0

  claim dealing.target_of(bins, 0) == 0 and dealing.start_of(bins, 0) == 1

  prove bins == [-1] + bins[1..]
}
