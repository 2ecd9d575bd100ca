// One spelling for each of the parts of a value that a file may write in several ways.
import addr

// The names that may stand for a signing algorithm's number (RFC 4034, and IANA's list).
pub const algorithms: Map<Text, u16> = Map.of_pairs([
  ("RSAMD5", 1),
  ("DH", 2),
  ("DSA", 3),
  ("RSASHA1", 5),
  ("DSA-NSEC3-SHA1", 6),
  ("NSEC3DSA", 6),
  ("RSASHA1-NSEC3-SHA1", 7),
  ("NSEC3RSASHA1", 7),
  ("RSASHA256", 8),
  ("RSASHA512", 10),
  ("ECC-GOST", 12),
  ("ECCGOST", 12),
  ("ECDSAP256SHA256", 13),
  ("ECDSAP384SHA384", 14),
  ("ED25519", 15),
  ("ED448", 16),
  ("INDIRECT", 252),
  ("PRIVATEDNS", 253),
  ("PRIVATEOID", 254),
])

// The same for a type of certificate (RFC 4398).
pub const certificate_types: Map<Text, u16> = Map.of_pairs([
  ("PKIX", 1),
  ("SPKI", 2),
  ("PGP", 3),
  ("IPKIX", 4),
  ("ISPKI", 5),
  ("IPGP", 6),
  ("ACPKIX", 7),
  ("IACPKIX", 8),
  ("URI", 253),
  ("OID", 254),
])

// Respells a setting of an HTTPS or SVCB record (RFC 9460). What it can't read stays as it is.
pub fn setting(word: Str) -> Text {
  (key, some(value)) = word.cut('=') else return word
  if value.is_empty() { return key }

  items: List<Text> = match key {
    "port" => [value.parse_digits(10).map(port => "{port}") else value]
    "ipv4hint" | "ipv6hint" =>
      value.split(',').map(item => addr.parse(item).map(address => "{address}") else item)
    "mandatory" => value.split(',').map(item => copy item)
    else => [value]
  }

  "{key}={items.sorted().join(",")}"
}

// A place's size, and its horizontal and vertical precision, where they're left out.
const default_extents: List<Text> = ["1", "10000", "10"]

// Writes a LOC value (RFC 1876) in full, or returns none if it isn't one. The words are in
// capitals.
pub fn location(words: [Text]) -> Text? {
  latitude_end = try words.find_where(word => word == "N" or word == "S")
  rest = words[latitude_end + 1..]
  longitude_end = try rest.find_where(word => word == "E" or word == "W")
  height = try rest.get(longitude_end + 1)
  extents = rest[longitude_end + 2..]
  if extents.size > default_extents.size { return none }

  var parts: List<Text> = [
    try angle(words[..latitude_end], words[latitude_end], "N"),
    try angle(rest[..longitude_end], rest[longitude_end], "E"),
    try altitude(height),
  ]
  for word in extents + default_extents[extents.size..] { parts.push(try extent(word)) }
  parts.join(" ")
}

fn angle(words: [Text], side: Str, side_of_zero: Str) -> Text? {
  if words.size > 3 { return none }

  degrees = try scaled(try words.first(), 0)
  minutes = try scaled(words.get(1) else "0", 0)
  thousandths = try scaled(words.get(2) else "0", 3)
  is_zero = degrees == 0 and minutes == 0 and thousandths == 0
  seconds = "{thousandths / 1000}.{(thousandths % 1000).zero_pad(3)}"
  "{degrees} {minutes} {seconds} {if is_zero { side_of_zero } else { side }}"
}

fn altitude(word: Str) -> Text? {
  height = try centimeters(word.trim_prefix("-"))
  if word.starts_with("-") and height > 0 { "-{meters(height)}" } else { meters(height) }
}

// A server sends only the first digit of an extent, and a power of ten.
fn extent(word: Str) -> Text? {
  length = try centimeters(word)
  var unit = 1
  while length / unit >= 10 { unit *= 10 }
  meters(length - length % unit)
}

fn centimeters(word: Str) -> Int? { scaled(word.trim_suffix("M"), 2) }

fn meters(length: Int) -> Text { "{length / 100}.{(length % 100).zero_pad(2)}m" }

// Reads a number with at most this many decimal places, in units of the last place.
fn scaled(word: Str, places: Size) -> Int? {
  (whole, after_point) = word.cut('.')
  fraction = after_point else ""
  if whole.is_empty() or fraction.size > places { return none }
  Int.of(try (whole + fraction.pad_end(places, '0')).parse_digits(10))
}
