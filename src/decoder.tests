// Gives it the bytes in pieces of this size.
fn decoded(bytes: [u8], piece_size: Int) -> Text {
  var decoder = Decoder.new(), all = List<Text>()
  for piece in bytes.chunks(piece_size) { decoder.add(piece, lines => all.push(lines)) }
  decoder.finish(lines => all.push(lines))
  all.join("\n")
}

const fragments: List<List<u8>> = [['a'], ['\n'], ['\r'], [0xc3], [0xa8], [0xe2, 0x94], [0x82]]

test "the lines are the file's, wherever its pieces end" (choices: List<u8>) {
  bytes = choices.flat_map(choice => fragments[choice % fragments.size])
  expect decoded(bytes, each(1, 2, 3, 7, 1000)) == bytes.utf8_lossy()
}
