// What the value of a TXT or SPF record is: when two are alike, and which are SPF policies.
//
// A text is kept as `:txt(shown, twins)`. `shown` is how a report prints it, with its strings
// joined, its case folded wherever that doesn't count, and quotes around it. Two texts are *alike*
// if they're shown the same. A server still sends both if their strings differ, so the alike texts
// at a name are numbered from 0 in `twins`, which keeps them apart in a set.
import ./names { Name }
import ./records { Field, Kind, Record, Strings, Value }
import ./syntax

// Reads a text as if it had no twins. `number_twins` finishes the job for a whole file.
pub fn parse(words: [List<u8>]) -> Field {
  // Providers cut a long text into strings at different places, and its readers join them again.
  joined = words.flat_map(word => syntax.unescape(word))
  :txt(syntax.in_quotes(fold_case(joined)), 0)
}

// Returns a text's bytes, without its quotes and escapes.
pub fn contents(value: Value) -> List<u8> {
  syntax.unescape(between_quotes(value) else panic("the value is a text")) catch _ {
    panic("a stored text's escapes are valid")
  }
}

fn between_quotes(value: Value) -> [u8]? {
  [:txt(shown, _)] = value.fields else return none
  (try shown.bytes.strip_prefix(`"`)).strip_suffix(`"`)
}

pub fn are_alike(one: Value, other: Value) -> Bool {
  one.fields is [:txt(shown, _)] and other.fields is [:txt(also_shown, _)] and shown == also_shown
}

// How a text begins, in any case. The columns are meant to differ. Only a text whose whole first
// word is v=spf1 is a policy (RFC 7208, section 4.5). One that lacks the space was probably meant
// to be, so a change to it still ranks as a change to mail. And NOTES.md has it that case counts in
// a policy that's only its first word.
table Opening    | is_policy: Bool | looks_like_policy: Bool | ignores_case: Bool {
  spf_with_terms | true            | true                    | true   // v=spf1 mx
  spf_alone      | true            | true                    | false  // v=spf1
  spf_run_on     | false           | true                    | false  // v=spf1mx
  other          | false           | false                   | false
}

const spf_version = "v=spf1"

// The text may still have its escapes, since neither the version nor a space ever gets one.
fn opening(text: [u8]) -> Opening {
  if not text.first_items(spf_version.size).equals_no_case_ascii(spf_version) { return :other }

  match text.get(spf_version.size) {
    some(' ') => :spf_with_terms
    some(_) => :spf_run_on
    none => :spf_alone
  }
}

// The value has to be a TXT record's, since a record of the type SPF is never a policy.
pub fn is_policy(value: Value) -> Bool {
  between_quotes(value) is some(text) and opening(text).is_policy
}

pub fn looks_like_policy(value: Value) -> Bool {
  between_quotes(value) is some(text) and opening(text).looks_like_policy
}

fn fold_case(text: [u8]) -> List<u8> {
  if opening(text).ignores_case { return fold_policy(text) }
  if is_dmarc(text) { text.split(';').map(tag => fold_report_tag(tag)).join(";") } else { text }
}

// An SPF policy is made of names and keywords. Case matters only in a macro's letter (RFC 7208).
fn fold_policy(text: [u8]) -> List<u8> {
  var folded = text.lower_ascii(), follows_percent = false
  for at, byte in text {
    if follows_percent and byte == '{' and at + 1 < text.size { folded[at + 1] = text[at + 1] }
    follows_percent = byte == '%' and not follows_percent
  }

  folded
}

fn is_dmarc(text: [u8]) -> Bool {
  tag_value(text.cut(';').0, "v") is some(version) and version.trim() == "DMARC1".bytes
}

// Returns what follows the = in a DMARC tag, if it has this name (RFC 7489, section 6.4).
fn tag_value(tag: [u8], name: Str) -> [u8]? {
  (written, value) = tag.cut('=')
  if written.trim().equals_no_case_ascii(name) { value } else { none }
}

fn fold_report_tag(tag: [u8]) -> List<u8> {
  targets = (tag_value(tag, "rua") else tag_value(tag, "ruf")) else return tag
  tag[..tag.size - targets.size] + targets.split(',').map(uri => fold_mail_domain(uri)).join(",")
}

// A size limit such as !10m, or a query, may follow the domain.
const ends_mail_domain = ascii_set("!? \t")

fn fold_mail_domain(uri: [u8]) -> List<u8> {
  if not uri.trim_start().lower_ascii().starts_with("mailto:") { return uri }

  start = uri.cut('?').0.find_last('@') else return uri
  end = start + (uri[start..].find_in(ends_mail_domain) else uri.size - start)
  concat([uri[..start], uri[start..end].lower_ascii(), uri[end..]])
}

// Gives each text its count of twins, so that only an exact repeat has the same value as another.
// It's a pass of its own for speed. Numbering each record as it was read scattered the records in
// memory, which made a zone of 200,000 texts 40% slower.
pub fn number_twins(edit file: [Record]) {
  var numbering = Numbering { numbers: Map() }
  for edit record in file {
    [:txt(text, _)] = record.value.fields else continue
    twins = numbering.add((record.owner, record.kind, text), record.strings)
    if twins > 0 { record.value.fields[0] = :txt(text, twins) }
  }
}

type Key = (Name, Kind, Text)

// For each text of a name and a type, the ways in which it has been written, numbered from 0.
type Numbering { numbers: Map<Key, Map<Strings, Size>> }
  claim every _, alike in @numbers {
    every one, number in alike {
      number < alike.size and every other, same in alike { same != number or other == one }
    }
  }

spec fn Numbering.number(self, key: Key, strings: Strings) -> Size? {
  (try @numbers.get(key)).get(strings)
}

fn Numbering.add(edit self, key: Key, strings: Strings) -> Size {
  claim @number(key, strings) == result
  claim every earlier: Strings {
    if (old self).number(key, earlier) is some(number) {
      (number == result) == (earlier == strings)
    }
  }

  claim every any_key: Key, earlier: Strings {
    if (old self).number(any_key, earlier) is some(number) { @number(any_key, earlier) == number }
  }

  edit alike = @numbers.get_or_insert(key, Map())
  next = alike.size
  alike.get_or_insert(strings, next)
}
