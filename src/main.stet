// movecheck OLD NEW [--moves FILE]... [--accept FILE]... [--domain NAME]
//
// Reads the files, and prints the report. The other modules use no ports.
import cli
import io
import system
import ./accept_list
import ./checks { Check }
import ./entries { Entry }
import ./moves { Moves }
import ./names { Name }
import ./records { Record }
import ./report
import ./syntax { InvalidLine }
import ./zone_file { Domain }
import ./zones { RecordKey, Zone }

// Compares a domain's old and new zone files by the answers that they would give.
data Options {
  old_file: cli.File,      // the zone file from the old provider
  new_file: cli.File,      // the zone file for the new provider
  moves: List<cli.File>,   // the intended server moves, as lines of OLD -> NEW
  accept: List<cli.File>,  // the records whose findings are accepted, as lines of NAME TYPE
  domain: Text?,           // the domain, if neither file has an SOA record or an $ORIGIN to name it
}

Options is cli.Cli {
  old_file as "OLD"
  new_file as "NEW"
  moves as "-m --moves FILE"
  accept as "--accept FILE"
  domain as "-d --domain NAME"
}

// Why the files couldn't be compared.
data BadInput { message: Text }

// Runs `work`, and names the file in any mistake that it finds.
fn in_file<T>(file: cli.File, work: fn() -> T fails InvalidLine) -> T {
  work() catch e {
    fail BadInput { message: "{file.text()}:{e.line}: {e.message}" }
  }
}

fn read_file(file: cli.File) -> List<u8> {
  io.read(file.path()) catch e { fail BadInput { message: "{e.unquoted()}" } }
}

fn read_moves(files: [cli.File]) -> Moves {
  var planned = Moves()
  for file in files {
    bytes = read_file(file)
    planned.add_all(in_file(file, () => moves.parse(bytes)))
  }

  planned
}

fn read_accept_lists(files: [cli.File], domain: Name) -> Set<RecordKey> {
  var listed = Set<RecordKey>()
  for file in files {
    bytes = read_file(file)
    listed.add_all(in_file(file, () => accept_list.parse(bytes, domain)))
  }

  listed
}

fn read_entries(file: cli.File) -> List<Entry> {
  bytes = read_file(file)
  in_file(file, () => entries.split(bytes))
}

fn choose_domain(options: Options, old_entries: [Entry], new_entries: [Entry]) -> Domain {
  if options.domain is some(given) {
    name = names.parse_full(given) catch e { fail BadInput { message: "--domain: {e.message}" } }
    return Domain { name }
  }

  var guesses = Set<Name>()
  for (file, listed) in [(options.old_file, old_entries), (options.new_file, new_entries)] {
    domain = in_file(file, () => zone_file.find_domain(listed)) else continue
    if not domain.is_guess { return domain }
    guesses.add(domain.name)
  }

  if guesses.size == 1 { return Domain { name: guesses.key_at(0), is_guess: true } }

  problem: Text = if guesses.is_empty() {
    "neither file names its domain"
  } else {
    "the domain could be {guesses.map(name => name.text()).join(" or ")}"
  }

  fail BadInput { message: "{problem}, so give it with --domain" }
}

fn read_zone(file: cli.File, listed: [Entry], domain: Domain) -> Zone {
  in_file(file, () => {
    written = zone_file.read(listed, domain.name)
    zone = zones.build(domain.name, written.records, written.keys)
    if domain.is_guess { check_guess(zone, written.records) }
    zone
  })
}

// A guess below the real domain leaves records outside it, and one above makes them all seem
// delegated. Either way they would go unchecked.
fn check_guess(zone: Zone, written: [Record]) {
  advice = "the $ORIGIN {zone.domain.text()}, so give the domain with --domain"
  if zone.strays.first() is some(stray) {
    fail InvalidLine { line: stray.line, message: "{stray.owner.text()} is outside {advice}" }
  }

  if written.first() is some(first)
      and written.all(record => zone.locate(record.owner) is :delegated(_)) {
    fail InvalidLine { line: first.line, message: "every record is delegated from {advice}" }
  }
}

fn check_files(options: Options) -> Check {
  old_entries = read_entries(options.old_file)
  new_entries = read_entries(options.new_file)
  domain = choose_domain(options, old_entries, new_entries)
  before = read_zone(options.old_file, old_entries, domain)
  after = read_zone(options.new_file, new_entries, domain)
  planned = read_moves(options.moves)
  listed = read_accept_lists(options.accept, domain.name)
  checks.run(before, after, planned, listed)
}

fn report_error(exit_code: u8, message: Str) -> u8 {
  io.report(exit_code, "movecheck: {system.unquoted_line(message)}")
}

fn main() -> u8 {
  options = cli.read<Options>("movecheck", reject_repeats: true) catch e { return cli.report(e) }
  check = check_files(options) catch e { return report_error(2, e.message) }
  io.with_stdout(add => add(report.write(check))) catch e {
    return report_error(3, "the report is incomplete: {e.text()}")
  }

  if check.passed() { 0 } else { 1 }
}
