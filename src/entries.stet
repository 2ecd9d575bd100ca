// Cuts a record file into entries, and those into words (RFC 1035, section 5.1).
import ./syntax { Invalid, InvalidLine }

const unclosed_parenthesis = "a ( is never closed"

// One line, or several that parentheses join. Its words keep their escapes, but not their quotes.
// Quotes may cut a word into several strings, as in "a""b", and `strings` has those by position.
pub data Entry {
  line: Int,
  is_indented: Bool = false,
  words: List<List<u8>> = [],
  strings: Map<Size, List<List<u8>>> = Map(),
}

// A zone file that has been cut into entries. `name` is for messages.
pub data File { name: Text, entries: List<Entry> }

// Returns the strings in the last `count` words, without their escapes.
pub fn Entry.last_strings(self, count: Size) -> List<List<u8>> {
  var found = List<List<u8>>()
  for at in @words.size - count..@words.size {
    if @strings.get(at) is some(strings) { found.extend(strings) } else { found.push(@words[at]) }
  }

  found.map(string => syntax.unescape(string))
}

// Returns the entries that have any words.
pub fn split(file: [u8]) -> List<Entry> {
  var entries = List<Entry>(), open_parentheses = 0, number = 0
  var entry = Entry { line: 1 }
  for line in syntax.lines(file) {
    number += 1
    if open_parentheses == 0 {
      entry = Entry { line: number, is_indented: line.first() is some(' ' | '\t') }
    }

    read_words(line, edit entry, edit open_parentheses) catch e { fail e.at(number) }
    if open_parentheses == 0 and not entry.words.is_empty() { entries.push(entry) }
  }

  if open_parentheses > 0 {
    fail InvalidLine { line: entry.line, message: unclosed_parenthesis }
  }

  entries
}

// Returns the words of a line that can't go on to the next.
pub fn split_line(line: [u8]) -> List<List<u8>> {
  var entry = Entry { line: 1 }, open_parentheses = 0
  read_words(line, edit entry, edit open_parentheses)
  if open_parentheses > 0 { fail Invalid { message: unclosed_parenthesis } }
  entry.words
}

fn read_words(line: [u8], edit entry: Entry, edit open_parentheses: Int) {
  var at: Size = 0
  while at < line.size and line[at] != ';' {
    if not ends_word(line[at]) {
      entry.read_word(line, edit at)
      continue
    }

    if line[at] == '(' { open_parentheses += 1 }
    if line[at] == ')' { open_parentheses -= 1 }
    if open_parentheses < 0 { fail Invalid { message: "a ) has no ( before it" } }
    at += 1
  }
}

fn ends_word(byte: u8) -> Bool { byte is ' ' | '\t' | ';' | '(' | ')' }

// Quotes may also begin partway through a word, as in alpn="h2,h3".
fn Entry.read_word(edit self, line: [u8], edit at: Size) {
  var word = read_string(line, edit at)
  while at < line.size and not ends_word(line[at]) {
    string = read_string(line, edit at)
    @strings.get_or_insert_by(@words.size, () => [word]).push(string)
    word.extend(string)
  }

  @words.push(word)
}

// Reads what's between two quotes, or else up to a quote or the end of the word.
fn read_string(line: [u8], edit at: Size) -> List<u8> {
  is_quoted = line[at] == '"'
  if is_quoted { at += 1 }

  var string = List<u8>()
  while at < line.size and line[at] != '"' and (is_quoted or not ends_word(line[at])) {
    start = at
    byte = syntax.read_byte(line, edit at)

    // Only outside quotes does \# begin a value in hex (RFC 3597), so inside them it's a plain #.
    if is_quoted and byte == '#' { string.push(byte) } else { string.extend(line[start..at]) }
  }

  if is_quoted {
    if at == line.size { fail Invalid { message: "a quote is never closed" } }
    at += 1
  }

  string
}
