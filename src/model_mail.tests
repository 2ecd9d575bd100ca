// A plain reading of the rules for lost mail in NOTES.md. Like the plain name server, it works on
// text and calls nothing of the program's.
import ./model { Line, answer, has_address, is_stand_in, resolve }
import ./model_moves { Migration }

// Those of the name's MX hosts that have an address.
pub fn mail_servers(lines: [Line], name: Str) -> List<Text> {
  :found(values) = resolve(lines, name, "MX").end else return []
  values.map(value => model.server_of(value)).filter(host => has_address(lines, host))
}

pub fn has_mail_server(lines: [Line], name: Str) -> Bool {
  not mail_servers(lines, name).is_empty()
}

pub fn bounces(lines: [Line], name: Str) -> Bool {
  mx = answer(lines, name, "MX")
  if mx == "no answer" { return not has_address(lines, name) }
  mx == "an alias loop" or (mx.starts_with("10 ") and not has_mail_server(lines, name))
}

// With no MX record, a sender tries the name's own address.
pub fn falls_back(lines: [Line], name: Str) -> Bool {
  answer(lines, name, "MX") == "no answer" and has_address(lines, name)
}

// With no MX record, the domain is its own mail server.
pub fn receivers(lines: [Line], name: Str) -> List<Text> {
  if name == model.apex and falls_back(lines, name) { [name] } else { mail_servers(lines, name) }
}

pub fn keeps_addresses(made: Migration, host: Str) -> Bool {
  ["A", "AAAA"].all(kind => answer(made.before, host, kind) == answer(made.after, host, kind))
}

pub fn is_numeric(host: Str) -> Bool { host.starts_with("192.0.2.") }

// Whether a host that has an address in the new zone counts as the name's mail server.
fn counts(made: Migration, name: Str, host: Str) -> Bool {
  old_servers = receivers(made.before, name)
  if is_numeric(host) { return old_servers.has(host) }

  not is_stand_in(made.after, host)
    or old_servers.any(server => model_moves.is_same_server(made, server, host))
    or (old_servers.has(host) and (keeps_addresses(made, host) or is_stand_in(made.before, host)))
}

pub fn loses_mail(made: Migration, name: Str) -> Bool {
  old_servers = receivers(made.before, name)
  if old_servers.is_empty() { return false }
  if bounces(made.after, name) { return true }
  if has_mail_server(made.before, name) and falls_back(made.after, name) {
    return not old_servers.any(server => model_moves.is_same_server(made, server, name))
  }

  hosts = receivers(made.after, name)
  not hosts.is_empty() and not hosts.any(host => counts(made, name, host))
}
