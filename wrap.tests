test "lines are filled with whole words" {
  expect wrap("one two three four", 9) == ["one two", "three", "four"]
  expect wrap("one two three four", 10) == ["one two", "three four"]
  expect wrap("  one \t two  ", 7) == ["one two"]
  expect wrap("EUR 1\u{a0}000", 6) == ["EUR", "1\u{a0}000"]
}

test "a line feed starts a line, and no line is blank" {
  expect wrap("one\r\n\ntwo\n", 20) == ["one", "two"]
  expect wrap(each("", " \n ", "\u{a0}", "\u{200b}"), 20).is_empty()
}

test "a word that's too long is cut between the characters that a person sees" {
  expect wrap("a bcdefgh i", 5) == ["a", "bcdef", "gh i"]
  expect wrap("中国进出口", 5) == ["中国", "进出", "口"]
  expect wrap("abe\u{301}d", 3) == ["abe\u{301}", "d"]
}

test "a character that's wider than a line is taken apart" {
  expect wrap("\u{1100}\u{1100}\u{1100}", 4) == ["\u{1100}\u{1100}", "\u{1100}"]
}

test "control characters never reach the printer" {
  expect wrap("a\u{c}b\u{b}c\rd\u{2028}e", 20) == ["a b c d e"]
  expect wrap("a\u{1b}[2J\u{0}", 20) == ["a\u{fffd}[2J\u{fffd}"]
  expect wrap("a\u{202e}b", 20) == ["ab"]
}

type Width = Int where 2 <= it <= 12

fn letters(text: Str) -> List<Char> {
  text.char_list().filter(c => unicode.is_letter(c) and is_visible(c))
}

test "any text fits, and keeps all of its letters" (text: Text, width: Width) {
  lines = wrap(text, width)
  expect lines.all(line => display_width(line) <= width)
  expect lines.all(line => not line.chars.any(c => c.is_unsafe_to_print()))
  expect letters(lines.join("")) == letters(text)
}

test "characters that join up still fit" {
  parts: List<Str> = [
    "a",
    " ",
    "中",
    "\u{2764}",
    "\u{fe0f}",
    "\u{200d}",
    "\u{1f3fd}",
    "\u{1f1e7}",
    "\u{600}",
  ]
  for a in parts {
    for b in parts {
      for c in parts {
        for width in 2..=5 {
          expect wrap("{a}{b}{c}".repeat(3), width).all(line => display_width(line) <= width)
        }
      }
    }
  }
}
