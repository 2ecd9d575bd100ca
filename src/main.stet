// movecheck OLD NEW [--moves FILE]... [--accept FILE]... [--domain NAME]
//
// Reads the files, and prints the report. The other modules use no ports.
import cli
import io
import system
import ./accept_list
import ./checks { Check }
import ./domains { Domain }
import ./entries
import ./moves { Moves }
import ./report
import ./syntax { BadInput, InvalidLine, in_file }
import ./zone_file
import ./zones { RecordKey, Zone }

// Compares a domain's old and new zone files by the answers that they would give.
data Options {
  old_file: cli.File,      // the zone file from the old provider
  new_file: cli.File,      // the zone file for the new provider
  moves: List<cli.File>,   // the intended server moves, as lines of OLD -> NEW
  accept: List<cli.File>,  // the records whose findings are accepted, as lines of NAME TYPE
  domain: Text?,           // the domain, if neither file has an SOA record or an $ORIGIN to name it
}

Options is cli.Cli {
  old_file as "OLD"
  new_file as "NEW"
  moves as "-m --moves FILE"
  accept as "--accept FILE"
  domain as "-d --domain NAME"
}

fn parse_file<T: Owned>(file: cli.File, parse: fn([u8]) -> T fails InvalidLine) -> T {
  bytes = io.read(file.path()) catch e { fail BadInput { message: "{e.unquoted()}" } }
  in_file(file.text(), () => parse(bytes))
}

fn read_entries(file: cli.File) -> entries.File {
  entries.File { name: file.text(), entries: parse_file(file, entries.split) }
}

fn read_zone(file: entries.File, domain: Domain) -> Zone {
  in_file(file.name, () => {
    written = zone_file.read(file.entries, domain.name)
    zone = zones.build(domain.name, written.records, written.keys)
    domain.check_guess(zone, written.records)
    zone
  })
}

fn check_files(options: Options) -> Check {
  old_file = read_entries(options.old_file)
  new_file = read_entries(options.new_file)
  domain = domains.choose(options.domain, old_file, new_file)
  before = read_zone(old_file, domain)
  after = read_zone(new_file, domain)

  var planned = Moves(), to_accept = Set<RecordKey>()
  for file in options.moves { planned.add_all(parse_file(file, moves.parse)) }
  for file in options.accept {
    to_accept.add_all(parse_file(file, bytes => accept_list.parse(bytes, domain.name)))
  }

  checks.run(before, after, planned, to_accept)
}

fn report_error(exit_code: u8, message: Str) -> u8 {
  io.report(exit_code, "movecheck: {system.unquoted_line(message)}")
}

fn main() -> u8 {
  options = cli.read<Options>("movecheck", reject_repeats: true) catch e { return cli.report(e) }
  check = check_files(options) catch e { return report_error(2, e.message) }
  io.with_stdout(add => add(report.write(check))) catch e {
    return report_error(3, "the report is incomplete: {e.text()}")
  }

  if check.passed() { 0 } else { 1 }
}
