// The arithmetic behind the limits on memory and on the number of chunks.
part of chunks

proof fn one_worker_fits(memory: Memory, count: Size) {
  spec budget = Budget.among(1, memory, count)
  claim if budget.can_write(count) {
    budget.peak_bytes(count) <= budget.working_bytes + spare_bytes
  }

  spec (working, block) = (budget.working_bytes, layout.points_per_block(count))
  if budget.can_write(count) {
    prove count < block * block and 288 * block <= working

    // A cloud has a fixed number of chunks and samples until its chunks are as large as they can
    // be. Beyond that, the limit on its blocks is one on those too.
    spec fills_memory = budget.chunk_points < u32.max_value()
    prove budget.most_chunks(count) <= max(4 * wanted_chunks, working / 860) by {
      if budget.small_points(count) != count / (2 * wanted_chunks) and fills_memory {
        square_is_below(block, budget.chunk_points + 1, block / 6 + 1)
      }
    }

    prove budget.most_samples(count) <= max(70_000, working / 50) by {
      if count >= 70_000 * budget.sample_spacing and fills_memory {
        square_is_below(block, budget.sample_spacing, working / 50)
      }
    }
  }
}

// A square is no larger than a rectangle that's some times wider, and no more times lower.
proof fn square_is_below(side: Int, width: Int, height: Int) {
  require side >= 0
  require (width >= 6 * side and 6 * height >= side)
    or (50 * height >= 284 * side and 284 * width >= 50 * side)
  claim side * side <= width * height
}

proof fn pairs_are_large(chunks: [Chunk], small: Int) {
  require small >= 0, every at in 1..chunks.size { chunks[at - 1].count + chunks[at].count > small }
  claim chunks.size / 2 <= chunks.sum(chunk => chunk.count) / (small + 1)

  prove every pairs in 0..=chunks.size / 2 {
    pairs * (small + 1) <= chunks[..2 * pairs].sum(chunk => chunk.count)
  }
}
