// Why each square has one name, apart from its case, and no two squares have the same one.
part of grid

spec fn are_letters(bytes: [u8]) -> Bool {
  every byte in bytes { byte.is_letter() }
}

spec fn match_but_for_case(a: [u8], b: [u8]) -> Bool {
  a.size == b.size and every i in 0..a.size { a[i].lower_ascii() == b[i].lower_ascii() }
}

proof fn letters_and_number_make_a_name(grid: Grid, square: Int, letters: [u8]) {
  require square >= 0, are_letters(letters), column_number(letters) == square % grid.columns + 1

  spec name = letters + signed_decimal(square / grid.columns + 1)
  claim if grid.has_square(square) { grid.is_name_of(name, square) }

  prove name.find_where(byte => not byte.is_letter()) == letters.size
}

proof fn name_has_one_square(grid: Grid, name: [u8]) {
  claim every a: Size {
    if grid.is_name_of(name, a) { grid.has_square(a) }
  }

  claim every a: Size, b: Size {
    if grid.is_name_of(name, a) and grid.is_name_of(name, b) { a == b }
  } by {
    distinct_ints_print_differently(a / grid.columns + 1, b / grid.columns + 1)
  }
}

proof fn column_has_one_name(a: [u8], b: [u8]) {
  require are_letters(a), are_letters(b)
  decreases a.size + b.size
  claim column_number(a) >= a.size and column_number(b) >= b.size
  claim (column_number(a) == column_number(b)) == match_but_for_case(a, b)

  if a.size == 0 and b.size == 0 { return }
  column_has_one_name(a[..max(a.size - 1, 0)], b[..max(b.size - 1, 0)])
}

proof fn square_has_one_name(grid: Grid, square: Int, name: [u8], other: [u8]) {
  require grid.is_name_of(name, square)
  claim grid.is_name_of(other, square) == match_but_for_case(name, other)

  split = name.find_where(byte => not byte.is_letter()) else name.size
  other_split = other.find_where(byte => not byte.is_letter()) else other.size
  column_has_one_name(name[..split], other[..other_split])
  prove every byte in signed_decimal(square / grid.columns + 1) { byte.is_digit() }
  if match_but_for_case(name, other) {
    prove split == other_split
    prove match_but_for_case(name[..split], other[..split])
    prove name[split..] == other[split..]
  }
}
