// Chooses the domain that the files are for, and refuses a guess that would leave records
// unchecked.
import ./entries { Entry }
import ./names { Name }
import ./records { Record }
import ./statements { parse_top_name }
import ./syntax { BadInput, InvalidLine, in_file }
import ./zones { Zone }

// A domain is a guess if only an $ORIGIN names it, since that may be above or below the real one.
pub data Domain { name: Name, is_guess: Bool = false }

// `given` is the value of --domain. That comes first, then an SOA record, and then an opening
// $ORIGIN.
pub fn choose(given: Text?, old_file: entries.File, new_file: entries.File) -> Domain {
  if given is some(word) {
    name = names.parse_full(word) catch e { fail BadInput { message: "--domain: {e.message}" } }
    return Domain { name }
  }

  var guesses = Set<Name>()
  for (name, file) in [
    (old_file.name[..], old_file.entries[..]),
    (new_file.name[..], new_file.entries[..]),
  ] {
    domain = in_file(name, () => named_by(file)) else continue
    if not domain.is_guess { return domain }
    guesses.add(domain.name)
  }

  if guesses.size == 1 { return Domain { name: guesses.key_at(0), is_guess: true } }

  problem: Text = if guesses.is_empty() {
    "neither file names its domain"
  } else {
    "the domain could be {guesses.map(name => name.text()).join(" or ")}"
  }

  fail BadInput { message: "{problem}, so give it with --domain" }
}

// Returns the domain that a file says it's for: the owner of its SOA record, or else an $ORIGIN
// that comes before all of its records.
fn named_by(file: [Entry]) -> Domain? {
  var origin = names.root(), owner = names.root(), opening_origin: Name? = none
  for entry in file {
    {
      match statements.parse(entry) {
        :origin(word) => origin = parse_top_name(word, origin, origin)
        :default_time_to_live => {}
        :record(written_owner, type_name, _) => {
          if opening_origin is none { opening_origin = origin }
          if written_owner is some(word) { owner = parse_top_name(word, origin, origin) }
          if type_name == "SOA" and owner.depth() > 0 { return Domain { name: owner } }
        }
      }
    } catch e {
      fail e.at(entry.line)
    }
  }

  name = opening_origin else origin
  if name.depth() > 0 { Domain { name, is_guess: true } } else { none }
}

// A guess below the real domain leaves records outside it, and one above makes them all seem
// delegated. Either way they would go unchecked.
pub fn Domain.check_guess(self, zone: Zone, written: [Record]) {
  if not @is_guess { return }

  advice = "the $ORIGIN {zone.domain.text()}, so give the domain with --domain"
  if zone.strays.first() is some(stray) {
    fail InvalidLine { line: stray.line, message: "{stray.owner.text()} is outside {advice}" }
  }

  if written.first() is some(first)
      and written.all(record => zone.locate(record.owner) is :delegated(_)) {
    fail InvalidLine { line: first.line, message: "every record is delegated from {advice}" }
  }
}
