test "a large range takes as many regions as it needs, and the next one starts after it" {
  var regions = Regions.new()
  large = regions.new_range(2 * region_words + 1)
  small = regions.new_range(0)
  expect (region_of(large.start), region_of(large.end - 1)) == (1, 3)
  expect (region_of(small.start), region_of(small.end - 1)) == (4, 4)
}
