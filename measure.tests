// The proofs of width go by `measure`, so this is what ties them to the paper.
test "a line is as wide as its words and spaces, even where characters join up" {
  parts: List<Str> = [
    "1",
    " ",
    "中",
    "\u{2764}",
    "\u{1f468}",
    "\u{fe0f}",
    "\u{200d}",
    "\u{1f3fd}",
    "\u{1f1e7}",
    "\u{600}",
    "\u{903}",
  ]
  for a in parts {
    for b in parts {
      for c in parts {
        for d in parts {
          text = "{a}{b} {c}{d}"
          expect measure(text) == unicode.display_width(text)
        }
      }
    }
  }
}

test "any line that's safe to print is as wide as its words and spaces" (words: List<Text>) {
  line = words.filter(word => not word.chars.any(c => c.is_unsafe_to_print())).join(" ")
  expect measure(line) == unicode.display_width(line)
}
