// Domain names, in one form however they were written.
import addr
import ./syntax { Invalid, quote }

// These limits come from RFC 1035.
const max_label_bytes = 63
const max_name_bytes = 255

pub type Label = List<u8>

// The labels start at the root, so www.example.com is com, example, www. That makes a name's
// ancestors its prefixes, and sorts each name just before those below it.
pub type Name { pub readonly labels: List<Label> }
  // No name has a capital letter, so letter case can't tell two names apart.
  claim every label in @labels {
    every byte in label { byte is not 'A'..='Z' }
  }

pub Name is Equal, Ordered

pub fn root() -> Name { Name { labels: [] } }

pub fn of(labels: [Label]) -> Name {
  claim every name: Name {
    if name.labels == labels { result == name }
  }

  Name { labels: labels.map(label => label.map(byte => byte.lower_ascii())) }
}

pub fn Name.depth(self) -> Size { @labels.size }

pub fn Name.ancestor(self, depth: Size) -> Name {
  require depth <= @depth()

  Name { labels: @labels[..depth] }
}

// A name is within itself.
pub fn Name.is_within(self, other: Name) -> Bool {
  other.depth() <= @depth() and @labels[..other.depth()] == other.labels
}

pub fn Name.is_wildcard(self) -> Bool { @labels.last() is some(label) and label == "*".bytes }

// The name of the wildcard that's directly below this name.
pub fn Name.wildcard(self) -> Name {
  var labels = copy @labels
  labels.push(['*'])
  Name { labels }
}

// Whether the name is short enough to be looked up.
pub fn Name.fits(self) -> Bool { @labels.sum(label => label.size + 1) + 1 <= max_name_bytes }

// Whether the name is an IPv4 address that was written with a final dot.
pub fn Name.is_ipv4_address(self) -> Bool { addr.parse(@text()) is some(:v4(_)) }

// Writes the name in full, without the final dot.
pub fn Name.text(self) -> Text {
  if @labels.is_empty() { return "." }
  @labels.reversed().map(label => syntax.escape(label, `\."();, `)).join(".")
}

// Reads a name as a record file writes it. `@` is the origin, and a name that doesn't end in a dot
// is relative to the origin.
pub fn parse(word: [u8], origin: Name) -> Name {
  if word == "@".bytes { return origin }
  if word == ".".bytes { return root() }
  if word.is_empty() { fail Invalid { message: "a name is empty" } }
  if not word.is_ascii() {
    fail Invalid { message: "the name {quote(word)} isn't ASCII, so write it in its xn-- form" }
  }

  var written = split_labels(word)
  is_absolute = written[written.size - 1].is_empty()
  if is_absolute { _ = written.pop() }

  var labels: List<Label> = if is_absolute { [] } else { copy origin.labels }
  for label in reverse written {
    if not (1 <= label.size <= max_label_bytes) {
      fail Invalid { message: "each part of the name {quote(word)} needs 1 to 63 characters" }
    }

    labels.push(label)
  }

  name = of(labels)
  if not name.fits() {
    fail Invalid { message: "the name {quote(word)} is too long" }
  }

  name
}

// Reads a name that's written in full, with or without its final dot.
pub fn parse_full(word: [u8]) -> Name { parse(word, root()) }

// Splits a name at each dot that isn't escaped.
fn split_labels(word: [u8]) -> List<Label> {
  var labels = List<Label>(), label = List<u8>(), at: Size = 0
  while at < word.size {
    if word[at] == '.' {
      labels.push(replace(edit label, []))
      at += 1
    } else {
      label.push(syntax.read_byte(word, edit at))
    }
  }

  labels.push(label)
  labels
}
