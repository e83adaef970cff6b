fn Packed.bytes_per_row(self) -> Int {
  match @cells {
    :narrow(_) => 1
    :medium(_) => 2
    :wide(_) => 4
  }
}

test "it widens only when it has to, and keeps the earlier rows" {
  (largest, width) = each((254, 1), (255, 2), (65_534, 2), (65_535, 4), (0xffff_fffe, 4))
  numbers: List<Number?> = [0, none, 254, largest, none, 1]
  var packed = Packed.new()
  for number in numbers { packed.push(number) }
  expect packed.bytes_per_row() == width
  expect List.filled_by(packed.size(), row => packed.get(row)) == numbers
}

test "it reads back like a plain list" (numbers: List<Number?>) {
  var packed = Packed.new()
  for number in numbers { packed.push(number) }
  expect List.filled_by(packed.size(), row => packed.get(row)) == numbers
}
