import unicode { display_width }

pub type Width = Int where 2 <= it <= 12

// What a reader should see, where U+FFFD stands for a control character.
pub fn seen(text: Str) -> List<Char> {
  text.char_list().filter(takes_ink).map(c => if c.is_unsafe_to_print() { '\u{fffd}' } else { c })
}

// This goes by Unicode's categories, so that it doesn't share a slip with `is_visible`.
fn takes_ink(c: Char) -> Bool {
  match unicode.category(c) {
    :space_separator | :line_separator | :paragraph_separator => false
    :control => not c.is_space()
    // The only ones that are drawn are signs that span what follows, as the Arabic number sign
    // does.
    :format => unicode.grapheme_count("{c}1") == 1
    else => c != '\u{2800}' and not unicode.is_default_ignorable(c)
  }
}

test "lines are filled with whole words" {
  expect wrap("one two three four", 9) == ["one two", "three", "four"]
  expect wrap("one two three four", 10) == ["one two", "three four"]
  expect wrap("  one \t two  ", 7) == ["one two"]
  expect wrap("EUR 1\u{a0}000", 6) == ["EUR", "1\u{a0}000"]
}

test "a line feed starts a line, and no line is blank" {
  expect wrap("one\r\n\ntwo\n", 20) == ["one", "two"]
  expect wrap(each("", " \n ", "\u{a0}", "\u{200b}"), 20).is_empty()
}

test "control characters never reach the printer" {
  expect wrap("a\u{c}b\u{b}c\rd\u{2028}e", 20) == ["a b c d e"]
  expect wrap("a\u{1b}[2J\u{0}", 20) == ["a\u{fffd}[2J\u{fffd}"]
  expect wrap("a\u{202e}b", 20) == ["ab"]
}

test "any text fits, and is safe to print" (text: Text, width: Width) {
  lines = wrap(text, width)
  expect lines.all(line => display_width(line) <= width)
  expect lines.all(line => not line.chars.any(c => c.is_unsafe_to_print()))
}

// Wrapping is what the proofs take on trust, so this looks at all that takes ink.
test "any text keeps all that can be seen of it, in order, and no line is blank" (
  text: Text,
  width: Width,
) {
  lines = wrap(text, width)
  expect seen(lines.join("")) == seen(text)
  expect lines.all(line => not seen(line).is_empty())
}

test "every character has a line to itself if it can be seen, and none if it can't" {
  for code in 0..=0x10ffff {
    if Char.of(u32(code)) is some(c) {
      expect wrap("{c}", 2) == seen("{c}").map(shown => "{shown}")
    }
  }
}

type Words = List<Text> where it.size <= 12

test "a word is cut only if it's too long for a line" (texts: Words, width: Width) {
  words = texts.filter(word => {
    0 < display_width(word) <= width and seen(word) == word.char_list()
  })

  expect wrap(words.join(" "), width).join(" ") == words.join(" ")
}
