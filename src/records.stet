// Records, with their values in one form however a provider spells them.
import addr { Addr }
import codec
import ./names { Name }
import ./spellings
import ./syntax { Invalid, in_quotes, quote }
import ./texts

// How the words of a value are read. Those from `text` on take all the words that remain.
pub type Slot =
  | ipv4
  | ipv6
  | host
  | number
  | algorithm
  | certificate_type
  | string
  | issuer
  | tag
  | text
  | hex
  | base64
  | location
  | settings

// The types of record that are compared. ALIAS isn't a standard type: a provider answers lookups of
// addresses there with those of the target.
pub table Kind | layout: List<Slot> {
  a            | [:ipv4]
  aaaa         | [:ipv6]
  afsdb        | [:number, :host]
  alias        | [:host]
  caa          | [:number, :tag, :issuer]
  cert         | [:certificate_type, :number, :algorithm, :base64]
  cname        | [:host]
  dhcid        | [:base64]
  ds           | [:number, :algorithm, :number, :hex]
  hinfo        | [:string, :string]
  https        | [:number, :host, :settings]
  kx           | [:number, :host]
  loc          | [:location]
  mx           | [:number, :host]
  naptr        | [:number, :number, :tag, :tag, :string, :host]
  ns           | [:host]
  openpgpkey   | [:base64]
  ptr          | [:host]
  rp           | [:host, :host]
  smimea       | [:number, :number, :number, :hex]
  spf          | [:text]
  srv          | [:number, :number, :number, :host]
  sshfp        | [:number, :number, :hex]
  svcb         | [:number, :host, :settings]
  tlsa         | [:number, :number, :number, :hex]
  txt          | [:text]
  uri          | [:number, :number, :string]
}

pub const address_kinds: List<Kind> = [:a, :aaaa]

pub fn Kind.text(self) -> Text { @name.upper_ascii() }

pub fn Kind.is_address(self) -> Bool { self is :a | :aaaa }

pub fn parse_kind(word: [u8]) -> Kind? {
  name = (try word.utf8()).lower_ascii()
  if name == "aname" { :alias } else { Kind.from_name(name) }
}

pub fn not_compared(word: [u8]) -> Invalid { is_not(word, "a type of record that can be compared") }

// Addresses and hosts are kept apart from the rest, since they name servers, which can move.
// Only texts.stet makes a `txt`, and that says what its parts mean.
pub type Field = address(Addr) | host(Name) | txt(Text, twins: Size) | other(Text)

pub fn Field.text(self) -> Text {
  match self {
    :address(address) => "{address}"
    :host(name) => name.text()
    :txt(text, _) | :other(text) => text
  }
}

pub fn Field.as_address(self) -> Addr? {
  if self is :address(address) { address } else { none }
}

pub data Value { fields: List<Field> }

pub fn Value.text(self) -> Text { @fields.map(field => field.text()).join(" ") }

pub fn Value.hosts(self) -> List<Name> {
  claim every name: Name { result.has(name) == @fields.has(:host(name)) }

  @fields.filter_map(field => if field is :host(name) { name } else { none })
}

pub fn Value.addresses(self) -> List<Addr> { @fields.filter_map(field => field.as_address()) }

// The names that any of these values points at.
pub fn hosts(values: Set<Value>) -> List<Name> {
  claim every name: Name {
    result.has(name) == any value in values { value.fields.has(:host(name)) }
  }

  values.keys().flat_map(value => value.hosts())
}

// Values in the order in which they're shown.
pub fn sorted_texts(values: Set<Value>) -> List<Text> { values.map(value => value.text()).sorted() }

// The strings of a text, byte for byte as a server sends them.
pub type Strings = List<List<u8>>

pub data Record { owner: Name, kind: Kind, value: Value, line: Int, strings: Strings = [] }

// Reads the words that follow a record's type. They have lost their quotes, but not their escapes.
pub fn parse_value(kind: Kind, words: [List<u8>], origin: Name) -> Value {
  if words.first() is some(first) and first == `\#`.bytes {
    fail Invalid { message: "write the {kind.text()} record's value in its usual form, not in hex" }
  }

  var fields = List<Field>(), at = 0
  for slot in kind.layout {
    if at == words.size {
      if slot is :settings { break }
      fail Invalid { message: "the {kind.text()} record's value is incomplete" }
    }

    takes_rest = slot is :text | :hex | :base64 | :location | :settings
    end = if takes_rest { words.size } else { at + 1 }
    fields.push(parse_field(slot, words[at..end], origin))
    at = end
  }

  if words.get(at) is some(extra) {
    fail Invalid { message: "{quote(extra)} is left over after the {kind.text()} record's value" }
  }

  Value { fields }
}

fn parse_field(slot: Slot, words: [List<u8>], origin: Name) -> Field {
  word = words.flat_map(each => each)
  match slot {
    :ipv4 => {
      some(:v4(bits)) = addr.parse(word) else fail is_not(word, "an IPv4 address")
      :address(:v4(bits))
    }
    :ipv6 => {
      some(:v6(high, low)) = addr.parse(word) else fail is_not(word, "an IPv6 address")
      :address(:v6(high, low))
    }
    :host => :host(names.parse(word, origin))
    :number => :other("{parse_number(word) else fail is_not(word, "a number from 0 to 65535")}")
    :algorithm => parse_code(word, spellings.algorithms) else fail is_not(word, "an algorithm")
    :certificate_type =>
      parse_code(word, spellings.certificate_types) else fail is_not(word, "a type of certificate")
    :tag => :other(in_quotes(syntax.unescape(word).lower_ascii()))
    :string => :other(in_quotes(syntax.unescape(word)))
    :issuer => :other(in_quotes(fold_issuer(syntax.unescape(word))))
    :text => texts.parse(words)
    :hex => :other(codec.hex(codec.from_hex(word) else fail is_not(word, "hexadecimal")))
    :base64 => :other(codec.base64(codec.from_base64(word) else fail is_not(word, "base64")))
    :location => {
      written = words.map(each => word_text(each).upper_ascii())
      :other(spellings.location(written) else written.join(" "))
    }
    :settings => :other(words.map(each => spellings.setting(word_text(each))).sorted().join(" "))
  }
}

// A CAA value starts with the issuer's domain name, unless it's a URL to send reports to.
fn fold_issuer(value: [u8]) -> List<u8> {
  end = value.find_or_end(';')
  if value[..end].has(':') { value } else { value[..end].lower_ascii() + value[end..] }
}

fn parse_number(word: [u8]) -> u16? { u16.of(try word.parse_digits(10)) }

// Reads a number, or one of the names that stand for one.
fn parse_code(word: [u8], codes: Map<Text, u16>) -> Field? {
  code = try (parse_number(word) else codes.get(word_text(word).upper_ascii()))
  :other("{code}")
}

fn word_text(word: [u8]) -> Text { syntax.escape(syntax.unescape(word), `\" `) }

fn is_not(word: [u8], expected: Str) -> Invalid {
  Invalid { message: "{quote(word)} isn't {expected}" }
}
