// The records that sign a zone. Each provider makes its own, so they aren't compared. They're read
// just far enough to notice another record that has slipped onto the same line, or a lost key.
import codec
import ./records
import ./syntax { Invalid, quote }

// What follows a value's fixed fields. It takes all the words that remain.
table Tail  | noun: Str {
  key       | "key"
  signature | "signature"
  digest    | "digest"
  types     | "list of types"
  hex       | "value in hex"
  nothing   | "value"
}

// For each type, how many fixed fields it has, and what follows (RFCs 4034, 5155, 7344 and 8976).
const layouts: Map<Text, (Size, Tail)> = Map.of_pairs([
  ("DNSKEY", (3, :key)),
  ("CDNSKEY", (3, :key)),
  ("CDS", (3, :digest)),
  ("RRSIG", (8, :signature)),
  ("NSEC", (1, :types)),
  ("NSEC3", (5, :types)),
  ("NSEC3PARAM", (4, :nothing)),
  ("ZONEMD", (3, :digest)),
])

// The rest of IANA's list of types, which neither sign a zone nor are compared.
const other_types = """
  A6 AMTRELAY APL ATMA AVC BRID CLA CSYNC DLV DNAME DOA DSYNC EID EUI48 EUI64 GID GPOS HHIT HIP IPN
  IPSECKEY ISDN KEY L32 L64 LP MB MD MF MG MINFO MR NID NIMLOC NINFO NSAP NSAP-PTR NULL NXNAME NXT
  PX RESINFO RKEY RT SIG SINK SOA TA TALINK UID UINFO UNSPEC WALLET WKS X25
  """

pub fn is_signing_type(type_name: Str) -> Bool { layouts.has(type_name) }

fn layout(type_name: Str, words: [List<u8>]) -> (Size, Tail) {
  require is_signing_type(type_name)

  // Any type's value may be written as \#, its size and its bytes (RFC 3597).
  is_in_hex = words.first() is some(first) and first == `\#`.bytes
  if is_in_hex { (2, :hex) } else { layouts[type_name] }
}

// The key in a DNSKEY record, in base64 with no spaces, and the line where that record is.
pub data Key { text: List<u8>, line: Int }

const bytes_before_key = 4  // These are the flags, the protocol and the algorithm.

// The words are those of a DNSKEY record's value. One that was cut short has an empty key.
pub fn read_key(words: [List<u8>]) -> List<u8> {
  (fixed_count, tail) = layout("DNSKEY", words)
  written = words[min(fixed_count, words.size)..].flat_map(word => word)
  if tail is :hex and codec.from_hex(written) is some(bytes) {
    codec.base64(bytes[min(bytes_before_key, bytes.size)..]).into_bytes()
  } else {
    written
  }
}

// Refuses a value that ends in a word which can't belong there.
pub fn check_value(type_name: Str, words: [List<u8>]) {
  require is_signing_type(type_name)

  (fixed_count, tail) = layout(type_name, words)
  var is_padded = false
  for at in fixed_count..words.size {
    word = words[at]
    if not tail.allows(word, is_padded) {
      fail Invalid {
        message: "{quote(word)} can't be part of the {type_name} record's {tail.noun}",
      }
    }

    is_padded = is_padded or word.ends_with("=")
  }
}

// Base64 may be cut into words anywhere, but has only more padding after an =.
fn Tail.allows(self, word: [u8], is_padded: Bool) -> Bool {
  match self {
    :key | :signature => {
      digits_end = if is_padded { 0 } else { word.find_or_end('=') }
      word[..digits_end].all(byte => byte.is_letter() or byte is '0'..='9' | '+' | '/')
        and word[digits_end..].all(byte => byte == '=')
    }
    :digest | :hex => word.all(byte => byte.to_digit(16) is not none)
    :types => is_type(word.utf8_lossy().upper_ascii())
    :nothing => false
  }
}

fn is_type(name: Str) -> Bool {
  if name.strip_prefix("TYPE") is some(digits) {
    return digits.parse_digits(10) is some(number) and u16.of(number) is not none
  }

  records.parse_kind(name) is not none or is_signing_type(name) or other_types.words().has(name)
}
