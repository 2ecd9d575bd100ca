// Cuts a record file into entries, and those into words (RFC 1035, section 5.1).
import ./syntax { Invalid, InvalidLine }

const unclosed_parenthesis = "a ( is never closed"

// One line, or several that parentheses join. Its words keep their escapes, but not their quotes.
pub data Entry { line: Int, is_indented: Bool, words: List<List<u8>> }

// Returns the entries that have any words.
pub fn split(file: [u8]) -> List<Entry> {
  var entries = List<Entry>(), open_parentheses = 0, number = 0
  var entry = Entry { line: 1, is_indented: false, words: [] }
  for line in syntax.lines(file) {
    number += 1
    if open_parentheses == 0 {
      entry = Entry { line: number, is_indented: line.first() is some(' ' | '\t'), words: [] }
    }

    read_words(line, edit entry.words, edit open_parentheses) catch e { fail e.at(number) }
    if open_parentheses == 0 and not entry.words.is_empty() { entries.push(entry) }
  }

  if open_parentheses > 0 {
    fail InvalidLine { line: entry.line, message: unclosed_parenthesis }
  }

  entries
}

// Returns the words of a line that can't go on to the next.
pub fn split_line(line: [u8]) -> List<List<u8>> {
  var words = List<List<u8>>(), open_parentheses = 0
  read_words(line, edit words, edit open_parentheses)
  if open_parentheses > 0 { fail Invalid { message: unclosed_parenthesis } }
  words
}

fn read_words(line: [u8], edit words: List<List<u8>>, edit open_parentheses: Int) {
  var at: Size = 0
  while at < line.size and line[at] != ';' {
    if not ends_word(line[at]) {
      words.push(read_word(line, edit at))
      continue
    }

    if line[at] == '(' { open_parentheses += 1 }
    if line[at] == ')' { open_parentheses -= 1 }
    if open_parentheses < 0 { fail Invalid { message: "a ) has no ( before it" } }
    at += 1
  }
}

fn ends_word(byte: u8) -> Bool { byte is ' ' | '\t' | ';' | '(' | ')' }

// Quotes may also begin partway through a word, as in alpn="h2,h3".
fn read_word(line: [u8], edit at: Size) -> List<u8> {
  var word = List<u8>(), is_quoted = false
  while at < line.size and (is_quoted or not ends_word(line[at])) {
    if line[at] == '"' {
      is_quoted = not is_quoted
      at += 1
    } else {
      start = at
      byte = syntax.read_byte(line, edit at)

      // Only outside quotes does \# begin a value in hex (RFC 3597), so inside them it's a plain #.
      if is_quoted and byte == '#' { word.push(byte) } else { word.extend(line[start..at]) }
    }
  }

  if is_quoted { fail Invalid { message: "a quote is never closed" } }
  word
}
