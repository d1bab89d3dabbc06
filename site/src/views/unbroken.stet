// Text that wraps, but never inside a quantity such as "0.1 mL × 10⁻⁴".

pub view Unbroken(text: Str) {
  for index, piece in pieces(text) key index {
    if index > 0 { " " }
    <span>{piece}</span>
  }
}

// The words, with each unit and power of ten joined to its number.
fn pieces(text: Str) -> List<Text> {
  var found = List<Text>()
  for word in text.split(' ') {
    is_joined = word == "×" or word.starts_with("mL")
    if edit found.last() is some(last) and (is_joined or last.ends_with("×")) {
      last.add(" {word}")
    } else {
      found.push(word)
    }
  }

  found
}

expect pieces("0.2 mL × 10⁻⁴ + 1 mL × 10⁰") == ["0.2 mL × 10⁻⁴", "+", "1 mL × 10⁰"]
expect pieces("= 2.42 × 10⁷ CFU/mL") == ["=", "2.42 × 10⁷", "CFU/mL"]
