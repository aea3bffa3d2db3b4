// Turns text from a database into lines that are safe to print, and that fit a given width.

import unicode
import ./cutting { cut }
import ./measure { adds_up, all_fit, ascii_is_its_size, fits, measure, width_of }

// Returns the words of `text`, in lines no wider than `width`. A line feed starts a new line.
// No line is blank, since a blank line of a row could leave a heading as the last thing to be seen
// on its page.
pub fn wrap(text: Str, width: Int) -> List<Text> {
  require width >= 2, "a wide character has a width of 2"
  claim all_fit(result, width)

  var lines = List<Text>()
  for paragraph in text.split('\n') { wrap_paragraph(edit lines, printable(paragraph), width) }

  lines.retain(line => line.chars.any(is_visible))
  lines
}

fn is_visible(c: Char) -> Bool {
  match c {
    // Unicode doesn't class these as spaces or as ignorable, but they print nothing: the braille
    // blank, the marks around an annotation, and the controls that arrange hieroglyphs.
    '\u{2800}' | '\u{fff9}'..='\u{fffb}' | '\u{13430}'..='\u{1343f}' => false
    else => not c.is_space() and not unicode.is_default_ignorable(c)
  }
}

// A form feed or an escape sequence in the data would move the printer's paper.
fn printable(text: Str) -> Text {
  if text.bytes.all(byte => byte is ' '..='~') { return text }

  var safe = ""
  for c in text.chars {
    if not c.is_unsafe_to_print() {
      safe.push_char(c)
    } else if c.is_space() {
      safe.push(' ')
    } else if not unicode.is_default_ignorable(c) {
      safe.push_char('\u{fffd}')
    }
  }

  safe
}

fn wrap_paragraph(edit lines: List<Text>, paragraph: Str, width: Int) {
  proved require width >= 2 and all_fit(lines, width)
  claim all_fit(lines, width)

  proof ascii_is_its_size("")
  var line = "", room = width
  for word in paragraph.words() {
    invariant all_fit(lines, width) and fits(line, width) and room == width - width_of(line)

    proof adds_up(line, word)
    word_width = measure(word)
    if not line.is_empty() {
      if word_width < room {
        line.push(' ')
        room -= 1
      } else {
        lines.push(replace(edit line, ""))
        room = width
      }
    }

    if word_width <= room {
      line.add(word)
      room -= word_width
      continue
    }

    for at, part in cut(word, width) {
      invariant all_fit(lines, width) and fits(line, width) and room == width - width_of(line)
      invariant at > 0 or line == ""

      if at > 0 { lines.push(replace(edit line, "")) }
      line.add(part)
      room = width - measure(part)
    }
  }

  lines.push(line)
}
