// Why splitting ends.
part of census

// An overfull cell has a point of some earlier chunk. So it's part of that chunk, which had at
// least as many points, and was split.
proof fn overfull_part_is_narrower(cloud: [Key], census: Census, cell: KeyRange, budget: Budget) {
  require census.has_counted(cloud),
    count_in(cell, cloud) > budget.chunk_points,
    cell.first != cell.last
  require every chunk in census.chunks {
    grid.refines(cell, census.range_of(chunk), census.is_overfull(chunk, budget))
  }

  claim cell.differing_bits() < census.widest_overfull(budget)

  if cloud.first_where(each => cell.has(each)) is some(inside) {
    if census.chunks.first_where(chunk => census.range_of(chunk).has(inside)) is some(whole) {
      prove count_in(cell, cloud) <= count_in(census.range_of(whole), cloud)
      prove census.is_overfull(whole, budget)
      prove cell.differing_bits() < census.range_of(whole).differing_bits()
      prove census.range_of(whole).differing_bits() <= census.widest_overfull(budget)
    }
  }
}
