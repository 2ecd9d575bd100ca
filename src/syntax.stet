// What every part of a record file shares: its escapes, and how a mistake in it is described.

// A mistake in the input, in words for the person who has to mend it.
pub data Invalid { message: Text }
pub data InvalidLine { line: Int, message: Text }

pub fn Invalid.at(self, line: Int) -> InvalidLine { InvalidLine { line, message: @message } }

// Why the files couldn't be compared.
pub data BadInput { message: Text }

// Runs `work`, and names the file in any mistake that it finds.
pub fn in_file<T>(file_name: Str, work: fn() -> T fails InvalidLine) -> T {
  work() catch e {
    fail BadInput { message: "{file_name}:{e.line}: {e.message}" }
  }
}

// A line may end in LF, CR LF or CR alone, and the first may begin with a byte order mark.
pub fn lines(file: [u8]) -> List<[u8]> {
  text = file.strip_prefix("\u{feff}") else file
  text.split('\n').list().flat_map(line => (line.strip_suffix("\r") else line).split('\r').list())
}

// Reads the byte at `at`, or the escape that starts there, and moves past it. `\065` is the byte
// with that decimal value, and a backslash before anything else stands for that character.
pub fn read_byte(word: [u8], edit at: Size) -> u8 {
  require at < word.size

  first = word[at]
  at += 1
  if first != '\\' { return first }

  escaped = word.get(at) else fail Invalid { message: "{quote(word)} ends in a backslash" }
  if not escaped.is_digit() {
    at += 1
    return escaped
  }

  byte = decimal_byte(word, at)
    else fail Invalid { message: "an escape in {quote(word)} isn't three digits from 000 to 255" }
  at += 3
  byte
}

fn decimal_byte(word: [u8], at: Size) -> u8? {
  digits = try word.slice(at, at + 3)
  u8.of(try digits.parse_digits(10))
}

pub fn unescape(word: [u8]) -> List<u8> {
  var bytes = List<u8>(), at: Size = 0
  while at < word.size { bytes.push(read_byte(word, edit at)) }
  bytes
}

// Writes bytes as printable ASCII, with a backslash before each one that's in `special`.
pub fn escape(bytes: [u8], special: [u8]) -> Text {
  var text = ""
  for byte in bytes {
    if byte is not ' '..='~' {
      text.add("\\{Int(byte).zero_pad(3)}")
    } else {
      if special.has(byte) { text.push('\\') }
      text.push(byte)
    }
  }

  text
}

// Writes a string in a record's value as a zone file would.
pub fn in_quotes(bytes: [u8]) -> Text { "\"{escape(bytes, `\"`)}\"" }

// Shows a word of the input in a message.
pub fn quote(word: [u8]) -> Text { "\"{escape(word, "")}\"" }

expect unescape(`a\.b\032\\`) == `a.b \`.bytes
expect unescape(`a\`) fails Invalid { .. }
expect unescape(`\25`) fails Invalid { .. }
expect unescape(`\256`) fails Invalid { .. }

test "escaped bytes are printable, and read back the same" (bytes: List<u8>) {
  text = escape(bytes, `\"`)
  expect text.bytes.all(byte => byte is ' '..='~')
  expect unescape(text) == bytes
}
