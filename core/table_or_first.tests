fn tables_from(firsts: [u32]) -> List<Table> {
  firsts.map(first => Table { at: 0, first, stretch_count: 1, street_size: 2, is_wide: false })
}

test "a street keeps its table and its first stretch when other tables come before it" {
  (own, all) = (tables_from([30, 40]), tables_from([10, 30, 40]))
  street = TableOrFirst.of_table(1)
  expect street.table(own) == own[1] and street.first(own) == 40
  expect street.renumbered(own, 1).table(all) == own[1]
}

test "a street with no table has its first stretch, even the last that six roads leave room for" {
  (own, all) = (tables_from([30, 40]), tables_from([10, 30, 40]))
  first: u32 = each(0, 1, u32.max_value() - 6)
  street = TableOrFirst.of_first(first)
  expect street.table(own) is none and street.first(own) == first
  expect street.renumbered(own, 1).table(all) is none
  expect street.renumbered(own, 1).first(all) == first
}
