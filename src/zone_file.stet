// Reads the records in a zone file, with every name written out in full.
import ./entries { Entry }
import ./names { Name }
import ./records { Record, Strings }
import ./signing
import ./statements { parse_top_name }
import ./syntax { Invalid, quote }
import ./texts

const soa_words = 7  // This comes from RFC 1035.

// `keys` are those of the domain itself.
pub data Contents { records: List<Record>, keys: List<signing.Key> }

pub fn read(file: [Entry], domain: Name) -> Contents {
  var reader = Reader { domain, origin: domain, owner: domain }
  for entry in file {
    reader.read(entry) catch e { fail e.at(entry.line) }
  }

  texts.number_twins(edit reader.records)
  Contents { records: reader.records, keys: reader.keys }
}

type Reader {
  domain: Name,
  origin: Name,
  owner: Name,
  records: List<Record> = [],
  keys: List<signing.Key> = [],
}

fn Reader.read(edit self, entry: Entry) {
  match statements.parse(entry) {
    :origin(word) => @origin = parse_top_name(word, @origin, @domain)
    :default_time_to_live => {}
    :record(owner, "SOA", words) => {
      if owner is some(word) { @owner = parse_top_name(word, @origin, @domain) }
      @check_soa(words)
    }
    :record(owner, type_name, words) => {
      if owner is some(word) { @owner = names.parse(word, @origin) }
      if signing.is_signing_type(type_name) {
        @read_signing_record(entry, type_name, words)
      } else {
        @read_compared_record(entry, type_name, words)
      }
    }
  }
}

// Each provider makes its own SOA record, so they always differ and are left out.
fn Reader.check_soa(self, words: [List<u8>]) {
  if @owner != @domain {
    fail Invalid { message: "this file is for {@owner.text()}, not {@domain.text()}" }
  }

  if words.get(soa_words) is some(extra) {
    fail Invalid { message: "{quote(extra)} is left over after the SOA record's value" }
  }
}

// These are left out too, but the domain's own keys are kept for the warning that one is lost.
fn Reader.read_signing_record(edit self, entry: Entry, type_name: Str, words: [List<u8>]) {
  require signing.is_signing_type(type_name)

  signing.check_value(type_name, words)
  if type_name == "DNSKEY" and @owner == @domain {
    @keys.push(signing.Key { text: signing.read_key(words), line: entry.line })
  }
}

fn Reader.read_compared_record(edit self, entry: Entry, type_name: Str, words: [List<u8>]) {
  kind = records.parse_kind(type_name) else fail records.not_compared(type_name)
  value = records.parse_value(kind, words, @origin)
  strings: Strings = if value.fields is [:txt(_, _)] { entry.last_strings(words.size) } else { [] }
  @records.push(Record { owner: @owner, kind, value, line: entry.line, strings })
}
