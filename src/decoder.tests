import ./shorthand { ByteOrder, utf16 }

// Gives it the bytes in pieces of this size.
fn decoded(bytes: [u8], piece_size: Int) -> Text {
  var decoder = Decoder.new(), all = List<Text>()
  for piece in bytes.chunks(piece_size) { decoder.add(piece, lines => all.push(lines)) }
  decoder.finish(lines => all.push(lines))
  all.join("\n")
}

const fragments: List<List<u8>> = [['a'], ['\n'], ['\r'], [0xc3], [0xa8], [0xe2, 0x94], [0x82]]

test "the lines are the file's, wherever its pieces end" (choices: List<u8>) {
  bytes = choices.flat_map(choice => fragments[choice % fragments.size])
  expect decoded(bytes, each(1, 2, 3, 7, 1000)) == bytes.utf8_lossy()
}

// One has two units, and two have an LF as one of their bytes.
const characters = ["a", "\n", "\r", "è", "│", "😀", "\u{10a}", "\u{a0a}", "\u{feff}"]

test "UTF-16 gives the same text, wherever its pieces end" (choices: List<u8>) {
  text = choices.map(choice => characters[choice % characters.size]).join("")
  expect decoded(utf16(text, each(ByteOrder.all)), each(1, 2, 3, 7, 1000)) == "\u{feff}{text}"
}

test "broken UTF-16 only loses the character that's broken" {
  size = each(1, 3, 1000)
  expect decoded([0xff, 0xfe, 0x3d, 0xd8, 'a', 0], size) == "\u{feff}\u{fffd}a"
  expect decoded(utf16("a\n😀", each(ByteOrder.all))[..each(7, 8, 9)], size) == "\u{feff}a\n"
}
