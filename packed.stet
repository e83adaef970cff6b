// A list of optional code numbers, kept in one, two or four bytes each. It starts narrow, and
// widens when it's given a number that doesn't fit.

// A book holds at most 2^32 - 1 values, as a Map does.
pub type Number = Int where 0 <= it < 0xffff_ffff

// A cell is 0 if its number is missing, and otherwise one more than the number.
type Cells = narrow(List<u8>) | medium(List<u16>) | wide(List<u32>)

pub type Packed { cells: Cells }
  // It's never wider than its numbers need.
  claim match @cells {
    :narrow(_) => true
    :medium(cells) => cells.any(cell => cell > 0xff)
    :wide(cells) => cells.any(cell => cell > 0xffff)
  }

pub fn Packed.new() -> Packed {
  claim result.size() == 0

  Packed { cells: :narrow([]) }
}

pub fn Packed.size(self) -> Size {
  match @cells {
    :narrow(cells) => cells.size
    :medium(cells) => cells.size
    :wide(cells) => cells.size
  }
}

pub fn Packed.get(self, row: Int) -> Number? {
  require 0 <= row < @size()

  cell = match @cells {
    :narrow(cells) => Int(cells[row])
    :medium(cells) => Int(cells[row])
    :wide(cells) => Int(cells[row])
  }

  if cell == 0 { none } else { cell - 1 }
}

pub fn Packed.push(edit self, number: Number?) {
  claim @size() == (old self).size() + 1 and @get((old self).size()) == number
  claim every row in 0..(old self).size() { @get(row) == (old self).get(row) }

  cell = if number is some(present) { present + 1 } else { 0 }
  if @cells is :narrow(cells) and cell > 0xff { @cells = :medium(cells.map(each => u16(each))) }
  if @cells is :medium(cells) and cell > 0xffff { @cells = :wide(cells.map(each => u32(each))) }

  match edit @cells {
    :narrow(cells) => cells.push(u8(cell))
    :medium(cells) => cells.push(u16(cell))
    :wide(cells) => cells.push(u32(cell))
  }
}

pub spec fn Packed.row_size(self) -> Int {
  match @cells {
    :narrow(_) => 1
    :medium(_) => 2
    :wide(_) => 4
  }
}
