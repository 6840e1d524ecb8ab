// Turns a file's bytes into lines of text as they're read, so that only one line has to be kept.

pub type Decoder {
  unfinished: List<u8> = [],  // The start of a line whose end hasn't come yet.
}

pub fn Decoder.new() -> Decoder { Decoder {} }

// Takes the file's next bytes. If they end any lines, it passes those on, with an LF between each
// two and none after the last.
pub fn Decoder.add(edit self, bytes: [u8], add_lines: fn(Str)) {
  (ended, rest) = bytes.cut_last('\n')
  @unfinished.extend(ended)
  if rest is some(start) {
    pass_on(@unfinished, add_lines)
    @unfinished.clear()
    @unfinished.extend(start)
  }
}

// Passes on the last line, which may be empty.
pub fn Decoder.finish(take self, add_lines: fn(Str)) { pass_on(@unfinished, add_lines) }

// A stray byte in a condition's string shouldn't cost the whole plan.
fn pass_on(lines: [u8], add_lines: fn(Str)) {
  if lines.utf8() is some(text) { add_lines(text) } else { add_lines(lines.utf8_lossy()) }
}
