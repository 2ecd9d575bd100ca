// Reads the terms of an SPF policy, by the grammar in RFC 7208, section 12.
import addr { Net }
import ./names { Name }
import ./records { Field, Value }
import ./syntax
import ./texts

pub table Verdict | word: Str {
  pass            | "pass"
  hard_fail       | "fail"
  soft_fail       | "softfail"
  neutral         | "neutral"
  no_policy       | "none"
  permerror       | "permerror"
}

// The name that a term looks up.
pub type Target =
  | own_name  // the one whose policy this is
  | host(Name)
  | macro
  | impossible  // The grammar allows it, but a label is empty or the name is too long.

// How many of an address's first bits have to match a host's.
pub data Lengths { ipv4: Int, ipv6: Int }

pub type Meaning =
  | all
  | network(Net)
  | a(Target, Lengths)
  | mx(Target, Lengths)
  | include(Target)
  | exists_or_ptr
  | redirect(Target)
  | explanation
  | ignored  // the version, an unknown modifier, or the empty word between two spaces
  | malformed

// `verdict` is what an address gets if the term matches it.
pub data Term { word: List<u8>, verdict: Verdict, meaning: Meaning }

// A term that names a single address or a host, in a way that can move. `frame` is its word with
// the server left out.
pub data Mention { server: Field, frame: List<u8>, need: Need }

// What a term needs its server to have.
pub type Need = address | mx_record | one_policy

const ends_term_name = ascii_set(":=")

fn Term.mention(self) -> Mention? {
  start = @word[..try @word.find_in(ends_term_name)]
  if @meaning is :network(net) and net.first == net.last() {
    return Mention { server: :address(net.first), frame: start, need: :address }
  }

  (host, need) = match @meaning {
    :a(:host(name), _) => (name, Need.address)
    :mx(:host(name), _) => (name, Need.mx_record)
    :include(:host(name)) | :redirect(:host(name)) => (name, Need.one_policy)
    else => return none
  }

  // Any prefix lengths follow the host's last label.
  end = try @word.cut_last('.').1
  Mention { server: :host(host), frame: start + end[end.find_or_end('/')..], need }
}

// A term as a move sees it.
pub data Word { text: List<u8>, mention: Mention? }

pub spec fn Word.names(self, server: Field) -> Bool {
  @mention is some(named) and named.server == server
}

pub fn words(policy: Value) -> List<Word> {
  parse(policy).map(term => Word { text: term.word, mention: term.mention() })
}

// The mentions in the policies among these texts.
pub fn mentions(values: Set<Value>) -> List<Mention> {
  values.keys().flat_map(words).filter_map(word => word.mention)
}

// Returns a term for each word of a policy, which was put in lower case as its record was read. Any
// other text has no terms.
pub fn parse(value: Value) -> List<Term> {
  if not texts.is_policy(value) { return [] }

  texts.contents(value).split(' ').map(word => parse_term(word))
}

fn parse_term(word: [u8]) -> Term {
  if word.is_empty() { return Term { word, verdict: :pass, meaning: :ignored } }
  if qualifier(word[0]) is some(verdict) {
    return Term { word, verdict, meaning: parse_mechanism(word[1..]) else :malformed }
  }

  meaning = (parse_modifier(word) else parse_mechanism(word)) else :malformed
  Term { word, verdict: :pass, meaning }
}

table qualifier(sign: u8) -> Verdict? {
  '+'  => :pass
  '-'  => :hard_fail
  '~'  => :soft_fail
  '?'  => :neutral
  else => none
}

fn parse_modifier(word: [u8]) -> Meaning? {
  (name, some(value)) = (try word.utf8()).cut('=') else return none
  is_name = (try name.get(0)).is_letter()
    and name.bytes.all(byte => byte.is_letter() or byte is '0'..='9' | '-' | '_' | '.')
  match name {
    "redirect" => :redirect(try parse_target(value))
    "exp" => parse_target(value).map(_ => Meaning.explanation)
    else => if is_name and after_macros(value, macro_letters) is not none { :ignored } else { none }
  }
}

const ends_keyword = ascii_set(":/")

fn parse_mechanism(word: [u8]) -> Meaning? {
  end = word.find_in(ends_keyword) else word.size
  rest = word[end..]
  match try word[..end].utf8() {
    "all" if rest.is_empty() => :all
    "ip4" if parse_network(rest) is some(net) and net.first is :v4(_) => :network(net)
    "ip6" if parse_network(rest) is some(net) and net.first is :v6(_, _) => :network(net)
    "a" if parse_host_and_lengths(rest) is some((target, lengths)) => :a(target, lengths)
    "mx" if parse_host_and_lengths(rest) is some((target, lengths)) => :mx(target, lengths)
    "include" if not rest.is_empty() => :include(try parse_argument(rest))
    "exists" if not rest.is_empty() and parse_argument(rest) is not none => :exists_or_ptr
    "ptr" if parse_argument(rest) is not none => :exists_or_ptr
    else => none
  }
}

// Reads `:192.0.2.1` or `:2001:db8::/32`.
fn parse_network(text: [u8]) -> Net? {
  (written, length) = (try text.strip_prefix(":")).cut('/')
  address = try addr.parse(written)
  bits = address.bytes().size * 8
  Net.new(address, if length is some(digits) { try parse_length(digits, bits) } else { bits })
}

// Reads `:example.com/24//64`, in which each of the three parts may be left out.
fn parse_host_and_lengths(text: [u8]) -> (Target, Lengths)? {
  (start, ipv6) = try strip_length(text, "//", 128)
  (host, ipv4) = try strip_length(start, "/", 32)
  (try parse_argument(host), Lengths { ipv4, ipv6 })
}

// Takes a prefix length off the end of the text. With none there, all the bits count.
fn strip_length(text: [u8], slashes: Str, bits: Int) -> ([u8], Int)? {
  digits_start = text.find_last_where(byte => not byte.is_digit()).map(at => at + 1) else 0
  rest = text[..digits_start].strip_suffix(slashes) else return (text, bits)
  (rest, try parse_length(text[digits_start..], bits))
}

fn parse_length(digits: [u8], bits: Int) -> Int? {
  length = try Int.of(try digits.parse_digits(10))
  has_leading_zero = digits.size > 1 and digits[0] == '0'
  if length <= bits and not has_leading_zero { length } else { none }
}

// Reads `:example.com`, or nothing.
fn parse_argument(text: [u8]) -> Target? {
  if text.is_empty() { :own_name } else { parse_target(try text.strip_prefix(":")) }
}

fn parse_target(text: [u8]) -> Target? {
  tail = try after_macros(text, name_macro_letters)
  has_macro = tail.size < text.size
  if has_macro and tail.is_empty() { return :macro }
  if not is_top_label(try (tail.strip_suffix(".") else tail).cut_last('.').1) { return none }
  if has_macro { return :macro }

  // A backslash escapes nothing here, as it would in a record file.
  :host(names.parse_full(syntax.escape(text, `\`)) catch _ { return :impossible })
}

fn is_top_label(label: [u8]) -> Bool {
  label.all(byte => byte.is_letter() or byte is '0'..='9' | '-')
    and label.any(byte => not byte.is_digit())
    and not label.starts_with("-")
    and not label.ends_with("-")
}

// The letters c, r and t can't be used in a name (section 7.2).
const macro_letters = "slodiphvcrt"
const name_macro_letters = "slodiphv"

// Returns what follows the text's last macro, or none if a macro or a character isn't allowed.
fn after_macros(text: [u8], letters: Str) -> [u8]? {
  if not text.all(byte => byte is '!'..='~') { return none }

  var tail = text
  while tail.find('%') is some(start) {
    end = match try tail.get(start + 1) {
      '%' | '_' | '-' => start + 1
      '{' => start + try tail[start..].find('}')
      else => return none
    }

    if end > start + 1 and not is_macro(tail[start + 2..end], letters) { return none }
    tail = tail[end + 1..]
  }

  tail
}

const decimal_digits = ascii_set("0123456789")

// Between its braces, a macro has a letter, and may have a count, an r and delimiters, as in
// `l1r-`.
fn is_macro(body: [u8], letters: Str) -> Bool {
  letter = body.first() else return false
  count = body[1..body.skip(1, decimal_digits)]
  rest = body[1 + count.size..]
  letters.bytes.has(letter.lower_ascii())
    and (count.is_empty() or count.any(digit => digit != '0'))
    and (rest.strip_prefix("r") else rest).all(byte => ".-+,/_=".bytes.has(byte))
}
