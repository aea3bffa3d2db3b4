// Cuts a word that's too long for a line.

import unicode
import ./measure { all_fit, measure }

// A word, and the width of the lines that it has to fit. Every offset here counts from the start of
// the whole word. `in_figure` says of each one, including the end, whether it's inside a figure
// that fits a line.
type LongWord { text: Str, width: Int, in_figure: List<Bool> }

// A word may be cut between any two characters, except inside a figure that fits a line, since each
// half would read as another amount.
//
// So what can't be cut any further is one character or one such figure, and either fits a line: no
// character is wider than 2, and no line is narrower.
fn LongWord.may_cut_at(self, at: Int) -> Bool { @text.is_boundary(at) and not @in_figure[at] }

// Returns parts that each fit a line. Each takes as many of the word's pieces as it has room for.
pub fn cut(text: Str, width: Int) -> List<Text> {
  proved require width >= 2 and not text.has('\n')
  claim all_fit(result, width)

  word = LongWord { text, width, in_figure: inside_figures(text, width) }
  var parts = List<Text>(), start = 0, end = 0, room = width
  for piece_end in word.piece_ends() {
    piece_width = measure(text[end..piece_end])
    if piece_width > room {
      word.push_fitting(edit parts, start, end)
      (start, room) = (end, width)
    }

    end = piece_end
    room -= piece_width
  }

  word.push_fitting(edit parts, start, text.size)
  parts
}

// Divides the word into pieces, and returns where each ends. A piece is a letter or a figure with
// its accents, unless even that much is wider than a line.
fn LongWord.piece_ends(self) -> List<Int> {
  var ends = List<Int>(), start = 0, end = 0
  for grapheme in unicode.graphemes(@text) {
    end += grapheme.size
    if not @may_cut_at(end) { continue }
    if measure(@text[start..end]) > @width {
      for at in start + 1..end {
        if @may_cut_at(at) { ends.push(at) }
      }
    }

    ends.push(end)
    start = end
  }

  ends
}

// Pieces can be wider together than apart, as when they join up into an emoji. So each part is
// measured as a whole, and halved until it fits.
fn LongWord.push_fitting(self, edit parts: List<Text>, start: Int, end: Int) {
  proved require not @text.has('\n') and all_fit(parts, @width)
  decreases end - start
  claim terminates
  claim all_fit(parts, @width)

  part = @text[start..end]
  if measure(part) <= @width {
    parts.push(part)
    return
  }

  // `may_cut_at` says why a part that's too wide always has a cut.
  middle = @cut_near_middle(start, end) else panic("what can't be cut fits a line")
  @push_fitting(edit parts, start, middle)
  @push_fitting(edit parts, middle, end)
}

// A figure that's in the middle starts the second half, unless nothing comes before it.
fn LongWord.cut_near_middle(self, start: Int, end: Int) -> Int? {
  claim if result is some(at) { start < at < end }

  part = @text[start..end]
  middle = start + part.first_chars(part.char_count() / 2).size
  for at in reverse start + 1..=middle {
    if @may_cut_at(at) { return at }
  }

  for at in middle + 1..end {
    if @may_cut_at(at) { return at }
  }

  none
}

fn inside_figures(word: Str, width: Int) -> List<Bool> {
  var in_figure = List.filled(word.size + 1, false), start = 0
  for end in 1..=word.size {
    if figure_goes_on(word, end) { continue }
    if end - start <= width { in_figure[start + 1..end].fill(true) }
    start = end
  }

  in_figure
}

// Whether the byte at `at` is in a figure with the one before it.
fn figure_goes_on(word: Str, at: Int) -> Bool {
  if not is_digit_at(word, at) { return is_separator_at(word, at) }
  is_digit_at(word, at - 1) or is_separator_at(word, at - 1) or word.get(at - 1) == '-'
}

fn is_separator_at(word: Str, at: Int) -> Bool {
  word.get(at) is some(',' | '.') and is_digit_at(word, at - 1) and is_digit_at(word, at + 1)
}

fn is_digit_at(word: Str, at: Int) -> Bool { word.get(at) is some('0'..='9') }
