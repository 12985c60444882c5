import system { FakeDisk }

with Fs, Disk, FileInfo, FileControl = FakeDisk.new()

type PieceSize = Int where 1 <= it <= 700
type LineSizes = List<u8> where it.size <= 24

fn text_of(edit input: Input, number: Size) -> List<u8>? {
  var buffer = List<u8>()
  span = try input.read(number, edit buffer)
  expect buffer.size >= span.to + window
  copy span.of(buffer)
}

test "every line is in just one piece, whole" (
  sizes: LineSizes,
  ends_well: Bool,
  piece_size: PieceSize,
) {
  lines = sizes.map(size => "x".repeat(if size < 200 { size % 9 } else { 3 * Int(size) }))
  text = lines.join("\n") + if ends_well { "\n" } else { "y" }
  Fs.files["log"] = copy "head\n{text}".bytes
  var input = Input.file(LogFile { file: io.open("log"), start: 5, end: 5 + text.size, piece_size })
  var joined = List<u8>(), number = 0
  while text_of(edit input, number) is some(piece) {
    expect piece.is_empty() or joined.is_empty() or joined.ends_with("\n")
    joined.extend(piece)
    number += 1
  }

  expect joined == text.bytes
}

test "a file that has become shorter isn't taken to end there" {
  Fs.files["log"] = copy "1\n2\n".bytes
  var input = Input.file(LogFile { file: io.open("log"), start: 0, end: 6, piece_size: 9 })
  expect text_of(edit input, 0) fails io.Error { reason: :busy, .. }
}

test "a stream's piece stops at the last whole line, unless that's all there is" {
  Fs.files["log"] = copy "1\n2\n3".bytes
  var input = Input.stream(io.reader("log"))
  expect List.filled_by(3, number => text_of(edit input, number)?.size) == [4, 1, none]
}
