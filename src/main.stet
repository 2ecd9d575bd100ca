// movecheck OLD NEW [--moves FILE] [--domain NAME]
//
// Reads the files, and prints the report. The other modules use no ports.
import cli
import io
import system
import ./checks { Check }
import ./entries { Entry }
import ./moves { Moves }
import ./names { Name }
import ./report
import ./syntax { InvalidLine }
import ./zone_file
import ./zones { Zone }

// Compares a domain's old and new zone files by the answers that they would give.
data Options {
  old_file: cli.File,  // the zone file from the old provider
  new_file: cli.File,  // the zone file for the new provider
  moves: cli.File?,    // the intended server moves, as lines of OLD -> NEW
  domain: Text?,       // the domain, if neither file has an SOA record or an $ORIGIN to name it
}

Options is cli.Cli {
  old_file as "OLD"
  new_file as "NEW"
  moves as "-m --moves FILE"
  domain as "-d --domain NAME"
}

// Why the files couldn't be compared.
data BadInput { message: Text }

// Runs `work`, and names the file in any mistake that it finds.
fn in_file<T>(file: cli.File, work: fn() -> T fails InvalidLine) -> T {
  work() catch e {
    fail BadInput { message: "{file.text()}:{e.line}: {e.message}" }
  }
}

fn read_file(file: cli.File) -> List<u8> {
  io.read(file.path()) catch e { fail BadInput { message: "{e.unquoted()}" } }
}

fn read_moves(file: cli.File) -> Moves {
  bytes = read_file(file)
  in_file(file, () => moves.parse(bytes))
}

fn read_entries(file: cli.File) -> List<Entry> {
  bytes = read_file(file)
  in_file(file, () => entries.split(bytes))
}

fn choose_domain(options: Options, old_entries: [Entry], new_entries: [Entry]) -> Name {
  if options.domain is some(given) {
    return names.parse_full(given) catch e { fail BadInput { message: "--domain: {e.message}" } }
  }

  in_file(options.old_file, () => zone_file.find_domain(old_entries))
    else in_file(options.new_file, () => zone_file.find_domain(new_entries))
    else fail BadInput { message: "neither file names its domain, so give it with --domain" }
}

fn read_zone(file: cli.File, listed: [Entry], domain: Name) -> Zone {
  in_file(file, () => zones.build(domain, zone_file.read(listed, domain)))
}

fn check_files(options: Options) -> Check {
  old_entries = read_entries(options.old_file)
  new_entries = read_entries(options.new_file)
  domain = choose_domain(options, old_entries, new_entries)
  before = read_zone(options.old_file, old_entries, domain)
  after = read_zone(options.new_file, new_entries, domain)
  planned = if options.moves is some(file) { read_moves(file) } else { Moves() }
  checks.run(before, after, planned)
}

fn report_error(exit_code: u8, message: Str) -> u8 {
  io.report(exit_code, "movecheck: {system.unquoted_line(message)}")
}

fn main() -> u8 {
  options = cli.read<Options>("movecheck") catch e { return cli.report(e) }
  check = check_files(options) catch e { return report_error(2, e.message) }
  io.with_stdout(add => add(report.write(check))) catch e {
    return report_error(3, "the report is incomplete: {e.text()}")
  }

  if check.passed() { 0 } else { 1 }
}
