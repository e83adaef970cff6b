part of codebook

// A value as a message shows it, which is as a printed list would. A list leaves some control
// characters as they are, such as DEL, so those are escaped here.
fn shown<T: Shown + Owned>(value: T) -> Text {
  // The item is borrowed so that T needn't be Copy, and so that bytes still print as a list.
  list: [read T; 1] = [value]
  var text = ""
  for char in "{list}".trim_prefix("[").trim_suffix("]").chars {
    if char is '\u{0}'..='\u{1f}' | '\u{7f}'..='\u{9f}' {
      text.add("\\x{Int(char).hex(2)}")
    } else {
      text.push_char(char)
    }
  }

  text
}
