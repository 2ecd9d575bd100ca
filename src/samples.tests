// Helpers for tests, in which the domain is example.com.
import ./entries
import ./names { Name }
import ./zone_file
import ./zones { Zone }

pub fn domain() -> Name { names.parse_full("example.com") }

pub fn name(word: Str) -> Name { names.parse(word, domain()) }

pub fn zone(file: Str) -> Zone {
  written = zone_file.read(entries.split(file), domain())
  zones.build(domain(), written.records, written.keys)
}

// The reverse of `name`.
pub fn short(full: Name) -> Text {
  full.text().trim_suffix(".example.com").replace("example.com", "@")
}
