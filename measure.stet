// Measures how wide text is on a terminal, where a letter has a width of 1 and a Chinese character
// 2. It goes a word at a time, so that a line is exactly as wide as its parts. That's what lets a
// proof add up a line from its indent, text, marks and amount.

import unicode

pub spec fn width_of(text: [u8]) -> Int {
  opaque

  claim result >= 0

  text.parts(' ').sum(word => width_of_word(word) + 1) - 1
}

spec fn width_of_word(word: [u8]) -> Int {
  opaque

  claim result >= 0

  if not is_ascii(word)
      and word.size <= Size.max_items()
      and word.utf8() is some(text)
      and unicode.display_width(text) returns _ {
    unicode.display_width(text)
  } else {
    word.size
  }
}

pub spec fn is_ascii(text: [u8]) -> Bool {
  every byte in text { byte < 128 }
}

// The text is one line, no wider than `width`.
pub spec fn fits(text: [u8], width: Int) -> Bool { not text.has('\n') and width_of(text) <= width }

pub spec fn all_fit(lines: [Text], width: Int) -> Bool {
  every line in lines { fits(line, width) }
}

// The text has to be safe to print, since an ASCII control character would add to its width.
pub fn measure(text: Str) -> Int {
  claim result == width_of(text)

  if text.bytes.is_ascii() {
    proof ascii_is_its_size(text)
    return text.size
  }

  var width = -1
  for word in text.split(' ') {
    invariant width + _rest.remaining().sum(each => width_of_word(each) + 1) == width_of(text)

    width += 1 + if word.bytes.is_ascii() { word.size } else { unicode.display_width(word) }
  }

  width
}

pub proof fn adds_up(left: [u8], right: [u8]) {
  claim width_of(left + " " + right) == width_of(left) + 1 + width_of(right)

  // The words of the whole are those of its two sides.
  parts_join(left, ' ', right)
}

pub proof fn ascii_is_its_size(text: [u8]) {
  require is_ascii(text)
  decreases text.size
  claim width_of(text) == text.size

  // Split it at a space, until it's a single word.
  if text.find(' ') is some(at) {
    ascii_is_its_size(text[..at])
    ascii_is_its_size(text[at + 1..])
    adds_up(text[..at], text[at + 1..])
    prove text == text[..at] + " " + text[at + 1..]
  } else {
    parts_one(text, ' ')
  }
}

pub proof fn indent_adds_up(spaces: Int, text: [u8]) {
  require spaces >= 0
  claim width_of(repeated_byte(' ', spaces) + text) == spaces + width_of(text)

  // The indent's last space joins the rest of it to the text.
  if spaces > 0 {
    adds_up(repeated_byte(' ', spaces - 1), text)
    ascii_is_its_size(repeated_byte(' ', spaces - 1))
  }
}
