test "any eight plots that are dealt together have every cover, and none is beside its twin" (
  seed: Int,
) {
  covers = lay_out(seed)
  expect covers.size == plot_count
  for stretch in covers.chunks(8) { expect Cover.all.all(cover => stretch.has(cover)) }
  for k in 1..=plot_count { expect covers[k - 1] != covers[k % plot_count] }
}

expect lay_out(1) != lay_out(2)
expect [-0.5, 0.0, 11.9, 12.0, 961.0].map(plot_at) == [79, 0, 0, 1, 0]
expect gap(950.0, 10.0) == 20.0 and gap(1930.0, 950.0) == -20.0
