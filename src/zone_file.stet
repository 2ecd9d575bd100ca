// Reads the records in a zone file, with every name written out in full.
import ./entries { Entry }
import ./names { Name }
import ./records { Record, Strings }
import ./signing
import ./syntax { Invalid, quote }
import ./texts

const soa_words = 7  // This comes from RFC 1035.

const time_characters = ascii_set("0123456789smhdwSMHDW")

// What an entry says. A record with no owner has that of the one before it.
type Statement =
  | origin(List<u8>)
  | default_time_to_live
  | record(owner: List<u8>?, type_name: Text, value: List<List<u8>>)

// A domain is a guess if only an $ORIGIN names it, since that may be above or below the real one.
pub data Domain { name: Name, is_guess: Bool = false }

// Returns the domain that a file says it's for: the owner of its SOA record, or else an $ORIGIN
// that comes before all of its records.
pub fn find_domain(file: [Entry]) -> Domain? {
  var origin = names.root(), owner = names.root(), opening_origin: Name? = none
  for entry in file {
    {
      match parse_statement(entry) {
        :origin(word) => origin = parse_top_name(word, origin, origin)
        :default_time_to_live => {}
        :record(written_owner, type_name, _) => {
          if opening_origin is none { opening_origin = origin }
          if written_owner is some(word) { owner = parse_top_name(word, origin, origin) }
          if type_name == "SOA" and owner.depth() > 0 { return Domain { name: owner } }
        }
      }
    } catch e {
      fail e.at(entry.line)
    }
  }

  name = opening_origin else origin
  if name.depth() > 0 { Domain { name, is_guess: true } } else { none }
}

// `keys` are those of the domain itself.
pub data Contents { records: List<Record>, keys: List<signing.Key> }

pub fn read(file: [Entry], domain: Name) -> Contents {
  var reader = Reader { domain, origin: domain, owner: domain }
  for entry in file {
    reader.read(entry) catch e { fail e.at(entry.line) }
  }

  texts.number_twins(edit reader.records)
  Contents { records: reader.records, keys: reader.keys }
}

type Reader {
  domain: Name,
  origin: Name,
  owner: Name,
  records: List<Record> = [],
  keys: List<signing.Key> = [],
}

fn Reader.read(edit self, entry: Entry) {
  match parse_statement(entry) {
    :origin(word) => @origin = parse_top_name(word, @origin, @domain)
    :default_time_to_live => {}
    :record(owner, "SOA", words) => {
      if owner is some(word) { @owner = parse_top_name(word, @origin, @domain) }
      @check_soa(words)
    }
    :record(owner, type_name, words) => {
      if owner is some(word) { @owner = names.parse(word, @origin) }
      if signing.is_signing_type(type_name) {
        @read_signing_record(entry, type_name, words)
      } else {
        @read_compared_record(entry, type_name, words)
      }
    }
  }
}

// Each provider makes its own SOA record, so they always differ and are left out.
fn Reader.check_soa(self, words: [List<u8>]) {
  if @owner != @domain {
    fail Invalid { message: "this file is for {@owner.text()}, not {@domain.text()}" }
  }

  if words.get(soa_words) is some(extra) {
    fail Invalid { message: "{quote(extra)} is left over after the SOA record's value" }
  }
}

// These are left out too, but the domain's own keys are kept for the warning that one is lost.
fn Reader.read_signing_record(edit self, entry: Entry, type_name: Str, words: [List<u8>]) {
  require signing.is_signing_type(type_name)

  signing.check_value(type_name, words)
  if type_name == "DNSKEY" and @owner == @domain {
    @keys.push(signing.Key { text: signing.read_key(words), line: entry.line })
  }
}

fn Reader.read_compared_record(edit self, entry: Entry, type_name: Str, words: [List<u8>]) {
  kind = records.parse_kind(type_name) else fail records.not_compared(type_name)
  value = records.parse_value(kind, words, @origin)
  strings: Strings = if value.fields is [:txt(_, _)] { entry.last_strings(words.size) } else { [] }
  @records.push(Record { owner: @owner, kind, value, line: entry.line, strings })
}

// Some providers leave the final dot off the domain's name in $ORIGIN and in the SOA record, where
// it can't have been meant as a relative name. `known` is the domain, or may be a name below it.
fn parse_top_name(word: [u8], origin: Name, known: Name) -> Name {
  full = names.parse_full(word)
  is_full = full == origin or (full.depth() >= 2 and known.is_within(full))
  if is_full { full } else { names.parse(word, origin) }
}

fn parse_statement(entry: Entry) -> Statement {
  first = entry.words[0]
  if first.starts_with("$") { return parse_directive(first, entry.words[1..]) }

  var at = if entry.is_indented { 0 } else { 1 }
  while at < entry.words.size and is_class_or_time(entry.words[at]) { at += 1 }
  type_word = entry.words.get(at) else fail Invalid { message: "the record has no type" }
  owner: List<u8>? = if entry.is_indented { none } else { first }
  :record(owner, type_word.utf8_lossy().upper_ascii(), entry.words[at + 1..])
}

fn parse_directive(directive: [u8], words: [List<u8>]) -> Statement {
  if directive.equals_no_case_ascii("$ORIGIN") {
    [name] = words else fail Invalid { message: "$ORIGIN needs one name" }
    return :origin(name)
  }

  if directive.equals_no_case_ascii("$TTL") {
    if words.size != 1 or not is_time(words[0]) { fail Invalid { message: "$TTL needs one time" } }
    return :default_time_to_live
  }

  fail Invalid { message: "{quote(directive)} isn't supported, so write its records out in full" }
}

fn is_class_or_time(word: [u8]) -> Bool { word.equals_no_case_ascii("IN") or is_time(word) }

// A time to live, such as 300 or 1h30m.
fn is_time(word: [u8]) -> Bool {
  word.first() is some('0'..='9') and word.all(byte => time_characters.has(byte))
}
