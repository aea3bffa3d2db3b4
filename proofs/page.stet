// The lemmas behind page.stet.

part of page

proof fn adds_line(text: [u8], line: [u8]) {
  require text.size == 0 or text[text.size - 1] == '\n', not line.has('\n')

  spec before = text.parts('\n')
  claim (text + line + ['\n']).parts('\n') == before[..before.size - 1] + [line, ""]
}
