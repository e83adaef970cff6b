import codebook { DifferentBooks, DifferentSizes, DroppedValue, MixedOrder, NoOrder }
import codebook { MixedScale, OffScaleValue, RepeatedValue, UnknownNumber, UnknownValue }
import codebook { ReversedOrder, SwitchedSide }

test "each refusal says what's wrong" {
  value: Text = "tea"
  expect "{RepeatedValue { value }}" == "tea is listed twice"
  expect "{UnknownValue { value }}" == "tea isn't in the code book"
  expect "{DroppedValue { value }}" == "tea is in use, but has no code in the new code book"
  expect "{UnknownNumber { row: 2, number: 7 }}"
    == "row 2 has the code 7, which isn't in the code book"
  expect "{DifferentSizes { left: 2, right: 7 }}" == "one column has 2 rows, and the other has 7"
  expect "{DifferentBooks {}}"
    == "the codes belong to different code books, and have to be recoded first"
  expect "{NoOrder {}}" == "the code book has no order"
  expect "{OffScaleValue { value }}" == "tea is off the scale, so it has no rank"
  expect "{MixedScale { value, off_scale_in: 2, on_scale_in: 0 }}"
    == "tea is off-scale in book 2, but on-scale in book 0"
  expect "{MixedOrder {}}" == "an ordered code book can't be united with an unordered one"
  expect "{SwitchedSide { value }}" == "renaming would move tea on or off the scale"
  expect "{ReversedOrder { lower: 1, higher: 2 }}"
    == "1 ranks below 2, and renaming would turn them around"
}
