import ./samples { every_sign, forms_of }

test "every sign is in one block, however many there are" {
  count = each(0, 1, capacity, capacity + 1)
  all = forms_of(Shape { hand: 0, face: 1 }, List.filled(count, [8]))
  var seen = 0
  for signs in blocks_of(all, every_sign(all)) {
    expect signs.start == seen
    for tile in signs.tiles[signs.everybody()..][..signs.tile_count] {
      seen += tile.sum(word => word.count_ones())
    }
  }

  expect seen == count
}
