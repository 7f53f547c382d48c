// Why each square has one name, apart from its case.
part of grid

spec fn are_letters(bytes: [u8]) -> Bool {
  every byte in bytes { byte.is_letter() }
}

spec fn match_but_for_case(a: [u8], b: [u8]) -> Bool {
  a.size == b.size and every i in 0..a.size { a[i].lower_ascii() == b[i].lower_ascii() }
}

proof fn column_has_one_name(a: [u8], b: [u8]) {
  require are_letters(a), are_letters(b)
  decreases a.size + b.size
  claim column_number(a) >= a.size and column_number(b) >= b.size
  claim (column_number(a) == column_number(b)) == match_but_for_case(a, b)

  if a.size == 0 and b.size == 0 { return }
  column_has_one_name(a[..max(a.size - 1, 0)], b[..max(b.size - 1, 0)])
}

proof fn square_has_one_name(grid: Grid, square: Int, name: [u8], other: [u8]) {
  require grid.is_name_of(name, square)
  claim grid.is_name_of(other, square) == match_but_for_case(name, other)

  split = name.find_where(byte => not byte.is_letter()) else name.size
  other_split = other.find_where(byte => not byte.is_letter()) else other.size
  column_has_one_name(name[..split], other[..other_split])
}
