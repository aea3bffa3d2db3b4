import random
import unicode { display_width }
import ./wrap { Width, seen, wrap }

// ---- Characters ----

test "a word that's too long is cut between the characters that a person sees" {
  expect wrap("a bcdefgh i", 5) == ["a", "bcdef", "gh i"]
  expect wrap("中国进出口", 5) == ["中国", "进出", "口"]
  expect wrap("abe\u{301}d", 3) == ["abe\u{301}", "d"]
}

test "a character that's wider than a line is taken apart" {
  expect wrap("\u{1100}\u{1100}\u{1100}", 4) == ["\u{1100}\u{1100}", "\u{1100}"]
}

// U+FE0F has no width of its own, but it makes the 1 before it an emoji, which has a width of 2.
test "what's been taken apart still fits if it joins up again" {
  word = "1\u{fe0f}{"\u{903}".repeat(5)}"
  lines = wrap(word, 4)
  expect lines.all(line => display_width(line) <= 4)
  expect lines.join("") == word
}

test "characters that join up still fit" {
  parts: List<Str> = [
    "a",
    " ",
    "中",
    "\u{2764}",
    "\u{fe0f}",
    "\u{200d}",
    "\u{1f3fd}",
    "\u{1f1e7}",
    "\u{600}",
    "\u{903}",
  ]
  for a in parts {
    for b in parts {
      for c in parts {
        for width in 2..=5 {
          for text in ["{a}{b}{c}".repeat(3), "{a}{b}{c.repeat(7)}"] {
            expect wrap(text, width).all(line => display_width(line) <= width)
          }
        }
      }
    }
  }
}

// `LongWord.may_cut_at` relies on this.
test "no character is wider than the narrowest line" {
  for code in 0..=0x10ffff {
    if Char.of(u32(code)) is some(c) { expect display_width("{c}") <= 2 }
  }
}

// ---- Figures ----

fn is_figure(chars: [Char]) -> Bool {
  unsigned = if chars.first() == '-' { chars[1..] } else { chars }
  unsigned
    .split_where(c => c is ',' | '.')
    .all(digits => not digits.is_empty() and digits.all(c => c is '0'..='9'))
}

// Returns where the figure starts that a cut before `at` would divide, if it fits on a line.
fn figure_across(chars: [Char], at: Int, width: Int) -> Int? {
  for start in 0..at {
    for end in reverse at + 1..chars.size + 1 {
      if is_figure(chars[start..end]) {
        return if end - start <= width { start } else { none }
      }
    }
  }

  none
}

// Digits and their punctuation come up often, so that most words have several figures.
fn some_word(seed: Int, others: [Str]) -> Text {
  var rng = random.new(seed)
  parts: List<Str> = ["0", "9", "12", "345", ",", ".", "-"] + others
  List.filled_by(1 + rng.below(24), _ => parts[rng.below(parts.size)]).join("")
}

fn expect_whole_figures(word: Str, width: Int) {
  chars = word.char_list()
  lines = wrap(word, width)
  expect seen(lines.join("")) == seen(word)
  expect lines.all(line => display_width(line) <= width)

  // A line with nothing to see is dropped, so places are found by counting ASCII characters.
  var at = 0
  for line in lines {
    for index, _ in line.bytes.filter(byte => byte < 128) {
      while Int(chars[at]) >= 128 { at += 1 }
      if index == 0 { expect figure_across(chars, at, width) is none }
      at += 1
    }
  }
}

// U+600 joins the digit after it. The others join the one before, and all but U+301 widen it.
const joiners: List<Str> = ["\u{600}", "\u{301}", "\u{903}", "\u{fe0f}", "\u{fe0f}\u{20e3}"]

test "a figure stays with its accents, unless only the figure fits" {
  expect wrap("x123\u{903}", 4) == ["x", "123\u{903}"]
  expect wrap("x1234\u{903}", 4) == ["x", "1234", "\u{903}"]
}

test "each line of a long word is full, unless a figure starts the next" (seed: Int, width: Width) {
  word = some_word(seed, ["x", "/", ":", "中", "٣"])
  chars = word.char_list()
  var lines = List<Text>(), start = 0
  while start < chars.size {
    var end = chars.size
    while chars[start..end].sum(c => display_width("{c}")) > width { end -= 1 }
    end = figure_across(chars, end, width) else end
    lines.push(chars[start..end].map(c => "{c}").join(""))
    start = end
  }

  expect wrap(word, width) == lines
}

test "no figure that fits on a line is divided, in any word" (seed: Int, width: Width) {
  expect_whole_figures(some_word(seed, joiners + ["x", "中", "\u{903}\u{903}\u{903}"]), width)
}

test "a figure isn't divided if its first or last digit joins up with something wide" {
  for before in ["", "x", "xxx", "\u{600}", "\u{600}".repeat(7)] {
    for figure in ["12", "-1", "1.5", "-1,234"] {
      for joiner in joiners {
        for marks in 0..=7 {
          for width in 2..=8 {
            expect_whole_figures("{before}{figure}{joiner}{"\u{903}".repeat(marks)}", width)
          }
        }
      }
    }
  }
}
