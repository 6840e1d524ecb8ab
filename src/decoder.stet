// Turns a file's bytes into lines of text as they're read, so that only one line has to be kept.

type Encoding = utf8 | utf16_little_endian | utf16_big_endian

pub type Decoder {
  encoding: Encoding? = none,  // The file's first two bytes tell.
  undecoded: List<u8> = [],    // The bytes that can't be decoded until more have come.
  unfinished: List<u8> = [],   // The start of a line whose end hasn't come yet, in UTF-8.
}

pub fn Decoder.new() -> Decoder { Decoder {} }

// Takes the file's next bytes. If they end any lines, it passes those on, with an LF between each
// two and none after the last.
pub fn Decoder.add(edit self, bytes: [u8], add_lines: fn(Str)) {
  if @encoding == :utf8 { return @add_utf8(bytes, add_lines) }

  @undecoded.extend(bytes)
  encoding = @encoding else encoding_of(@undecoded) else return
  @encoding = encoding
  if encoding is :utf8 { return @add_utf8(replace(edit @undecoded, []), add_lines) }

  text = take_utf16(edit @undecoded, encoding)
  @add_utf8(text, add_lines)
}

fn encoding_of(start: [u8]) -> Encoding? {
  match try start.be16(0) {
    0xfffe => :utf16_little_endian
    0xfeff => :utf16_big_endian
    else => :utf8
  }
}

// Removes and decodes all of the bytes but those of a last character that isn't whole.
fn take_utf16(edit bytes: List<u8>, encoding: Encoding) -> Text {
  (high, low) = if encoding is :utf16_big_endian { (0, 1) } else { (1, 0) }
  var units: List<u16> =
    List.filled_by(bytes.size / 2, at => (u16(bytes[2 * at + high]) << 8) | bytes[2 * at + low])
  if units.last() is some(0xd800..=0xdbff) { _ = units.pop() }  // It's the first of a pair.

  bytes.remove_range(0, 2 * units.size)
  Text.from_utf16(units)
}

fn Decoder.add_utf8(edit self, bytes: [u8], add_lines: fn(Str)) {
  (ended, rest) = bytes.cut_last('\n')
  @unfinished.extend(ended)
  if rest is some(start) {
    pass_on(@unfinished, add_lines)
    @unfinished.clear()
    @unfinished.extend(start)
  }
}

// Passes on the last line, which may be empty. UTF-16 that was cut short ends at its last whole
// character.
pub fn Decoder.finish(take self, add_lines: fn(Str)) {
  pass_on(if @encoding is none { @undecoded } else { @unfinished }, add_lines)
}

// A stray byte in a condition's string shouldn't cost the whole plan.
fn pass_on(lines: [u8], add_lines: fn(Str)) {
  if lines.utf8() is some(text) { add_lines(text) } else { add_lines(lines.utf8_lossy()) }
}
