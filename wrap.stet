// Turns text from a database into lines that are safe to print, and that fit a given width.

import unicode
import ./measure { adds_up, all_fit, ascii_is_its_size, fits, measure, width_of }

// Returns the words of `text`, in lines no wider than `width`. A line feed starts a new line.
// No line is blank, since a blank line of a row could leave a heading as the last thing to be seen
// on its page.
pub fn wrap(text: Str, width: Int) -> List<Text> {
  require width >= 2, "a wide character has a width of 2"
  claim all_fit(result, width)

  var lines = List<Text>()
  for paragraph in text.split('\n') { wrap_paragraph(edit lines, printable(paragraph), width) }

  lines.retain(line => line.chars.any(is_visible))
  lines
}

fn is_visible(c: Char) -> Bool {
  match c {
    // Unicode doesn't class these as spaces or as ignorable, but they print nothing: the braille
    // blank, the marks around an annotation, and the controls that arrange hieroglyphs.
    '\u{2800}' | '\u{fff9}'..='\u{fffb}' | '\u{13430}'..='\u{1343f}' => false
    else => not c.is_space() and not unicode.is_default_ignorable(c)
  }
}

// A form feed or an escape sequence in the data would move the printer's paper.
fn printable(text: Str) -> Text {
  if text.bytes.all(byte => byte is ' '..='~') { return text }

  var safe = ""
  for c in text.chars {
    if not c.is_unsafe_to_print() {
      safe.push_char(c)
    } else if c.is_space() {
      safe.push(' ')
    } else if not unicode.is_default_ignorable(c) {
      safe.push_char('\u{fffd}')
    }
  }

  safe
}

fn wrap_paragraph(edit lines: List<Text>, paragraph: Str, width: Int) {
  proved require width >= 0 and all_fit(lines, width)
  claim all_fit(lines, width)

  proof ascii_is_its_size("")
  var line = "", room = width
  for word in paragraph.words() {
    invariant all_fit(lines, width) and fits(line, width) and room == width - width_of(line)

    proof adds_up(line, word)
    word_width = measure(word)
    if not line.is_empty() {
      if word_width < room {
        line.push(' ')
        room -= 1
      } else {
        lines.push(replace(edit line, ""))
        room = width
      }
    }

    if word_width <= room {
      line.add(word)
      room -= word_width
      continue
    }

    for at, part in cut(word, width) {
      invariant all_fit(lines, width) and fits(line, width) and room == width - width_of(line)
      invariant at > 0 or line == ""

      if at > 0 { lines.push(replace(edit line, "")) }
      line.add(part)
      room = width - measure(part)
    }
  }

  lines.push(line)
}

// Cuts a word that's too long into parts that each fit a line.
fn cut(word: Str, width: Int) -> List<Text> {
  proved require not word.has('\n')
  claim all_fit(result, width)

  in_figure = inside_figures(word, width)
  var parts = List<Text>(), start = 0, end = 0, room = width
  for piece in pieces(word, in_figure, width) {
    piece_width = measure(piece)
    if piece_width > room {
      push_fitting(edit parts, word[start..end], in_figure[start..], width)
      (start, room) = (end, width)
    }

    end += piece.size
    room -= piece_width
  }

  push_fitting(edit parts, word[start..], in_figure[start..], width)
  parts
}

// Pieces can be wider together than apart, as when they join up into an emoji. So each part is
// measured as a whole, and halved until it fits.
fn push_fitting(edit parts: List<Text>, part: Str, in_figure: [Bool], width: Int) {
  proved require not part.has('\n') and all_fit(parts, width)
  decreases part.size
  claim all_fit(parts, width)

  if measure(part) <= width {
    parts.push(part)
    return
  }

  middle = halfway(part, in_figure)
  if not (0 < middle < part.size) { panic("a character or a figure by itself fits a line") }
  push_fitting(edit parts, part[..middle], in_figure, width)
  push_fitting(edit parts, part[middle..], in_figure[middle..], width)
}

// A figure that's in the middle starts the second half, unless nothing comes before it.
fn halfway(part: Str, in_figure: [Bool]) -> Int {
  chars = part.char_list()
  middle = chars[..chars.size / 2].sum(c => c.utf8_size())
  if in_figure[..middle + 1].find_last_where(is_inside => not is_inside) is some(at) and at > 0 {
    return at
  }

  middle + (in_figure[middle..].find(false) else panic("a word's end isn't inside a figure"))
}

// Divides a word wherever a line may end inside it. A letter or a figure stays with its accents,
// unless even that much is wider than a line.
fn pieces(word: Str, in_figure: [Bool], width: Int) -> List<Text> {
  var found = List<Text>(), start = 0, end = 0
  for grapheme in unicode.graphemes(word) {
    end += grapheme.size
    if in_figure[end] { continue }
    if measure(word[start..end]) <= width {
      found.push(word[start..end])
      start = end
    } else {
      var at = start
      for c in word[start..end].chars {
        at += c.utf8_size()
        if in_figure[at] { continue }
        found.push(word[start..at])
        start = at
      }
    }
  }

  found
}

// Says of each offset in `word`, including its end, whether it's inside a figure that fits a line.
// Each half of such a figure would read as another amount.
fn inside_figures(word: Str, width: Int) -> List<Bool> {
  var in_figure = List.filled(word.size + 1, false), start = 0
  for end in 1..=word.size {
    if figure_goes_on(word, end) { continue }
    if end - start <= width { in_figure[start + 1..end].fill(true) }
    start = end
  }

  in_figure
}

// Whether the byte at `at` is in a figure with the one before it.
fn figure_goes_on(word: Str, at: Int) -> Bool {
  if not is_digit_at(word, at) { return is_separator_at(word, at) }
  is_digit_at(word, at - 1) or is_separator_at(word, at - 1) or word.get(at - 1) == '-'
}

fn is_separator_at(word: Str, at: Int) -> Bool {
  word.get(at) is some(',' | '.') and is_digit_at(word, at - 1) and is_digit_at(word, at + 1)
}

fn is_digit_at(word: Str, at: Int) -> Bool { word.get(at) is some('0'..='9') }
