// Checks how every message shows the values that it names.
import codebook { DroppedValue, MixedScale, OffScaleValue, OrderConflict, Ranking, RepeatedValue }
import codebook { ReversedOrder, SharedName, SwitchedSide, UnknownValue }

// test/messages.sh checks that this has every failure that holds a value.
fn messages<T: Shown + Copy + Owned>(value: T) -> List<Text> {
  ranking = Ranking<T> { book: 0, lower: value, higher: value }
  [
    "{RepeatedValue<T> { value }}",
    "{UnknownValue<T> { value }}",
    "{DroppedValue<T> { value }}",
    "{OffScaleValue<T> { value }}",
    "{MixedScale<T> { value, off_scale_in: 0, on_scale_in: 1 }}",
    "{OrderConflict<T> { rankings: [ranking, ranking] }}",
    "{SharedName<T> { value }}",
    "{SwitchedSide<T> { value }}",
    "{ReversedOrder<T> { lower: value, higher: value }}",
  ]
}

// Each message has to have `shown` just where it would have an integer, among the same words.
fn check_shown<T: Shown + Copy + Owned>(value: T, shown: Str) {
  expect messages(777).all(message => message.contains("777"))
  expect messages(value) == messages(777).map(message => message.replace("777", shown))
}

fn check_as_in_list<T: Shown + Copy + Owned>(value: T) {
  check_shown(value, "{[value]}".trim_prefix("[").trim_suffix("]"))
}

fn escaped(char: Char) -> Text {
  match char {
    '"' | '\\' => "\\{char}"
    '\n' => `\n`
    else => if "{char}".has_controls() { "\\x{Int(char).hex(2)}" } else { "{char}" }
  }
}

test "every message shows where a text begins and ends, and its control characters" (text: Text) {
  check_shown(text, "\"{text.char_list().map(escaped).join("")}\"")
  expect not messages(text).any(message => message.has_controls())
}

test "a character is shown as in a list, unless it's a control character that a list hides" {
  for number in 0..300 {
    text = "{Char.of(u32(number)) else panic("it's a character")}"
    if "{[text]}".has_controls() {
      check_shown(text, "\"\\x{number.hex(2)}\"")
    } else {
      check_as_in_list(text)
    }
  }
}

test "a value isn't cut short, and keeps its own brackets" {
  check_as_in_list("long ".repeat(10_000))
  check_shown<Text>("[[é]]", `"[[é]]"`)
  check_shown([[1], [2]], "[[1], [2]]")
}

type Price = Decimal(2)
type Reply = no | maybe(Text)
data Place { town: Text, floor: Int? }

test "every other type of value is shown as in a list" (
  number: Int,
  price: Price,
  pair: (u8, Bool?),
  list: List<Int>,
) {
  check_as_in_list(number)
  check_as_in_list(price)
  check_as_in_list(pair)
  check_as_in_list(list)
}

test "a byte is a bare number, though a list of them may print as text or not at all" {
  check_shown<u8>(65, "65")
  check_shown<Ascii>(65, "65")
}

test "a text or a character inside another value is quoted and escaped" {
  check_shown<Char>('\r', `'\x0d'`)
  check_shown<Reply>(:maybe("\r\u{85}"), `maybe("\x0d\x85")`)
  check_shown(Place { town: "", floor: none }, `Place { town: "", floor: none }`)
}

data Room { name: Text }

Room is Shown {
  fn text(self) -> Text { "room {@name}" }
}

test "a type that words itself keeps its words, with control characters escaped" {
  check_as_in_list(Room { name: "A" })
  check_shown(Room { name: "A\r" }, `room A\x0d`)
}
