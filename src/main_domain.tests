// Tests of the whole command, on choosing the domain.
import random { Rng }
import server/scenarios { CommandResult, run_command }
import ./main { refusal, with_files }

test "files that answer alike pass, and either may name the domain" with scenarios {
  with_files("$ORIGIN example.com.\nwww A 192.0.2.1", "WWW.Example.com. 60 IN A 192.0.2.1", () => {
    expect run_command(each("old new", "new old", "new new --domain example.com"))
      == CommandResult { stdout: "example.com: 0 findings from 6 trial lookups\n" }
  })
}

test "an SOA record in either file outranks an opening $ORIGIN" with scenarios {
  lab_first = "$ORIGIN lab.example.com.\na A 192.0.2.1\n$ORIGIN example.com.\n"
  soa = each("@ SOA x", "@ NS ns.example.net.\n SOA x", "$ORIGIN lab\n$ORIGIN example.com\n@ SOA x")
  with_files(lab_first + "@ MX 10 x.net.", lab_first + soa, () => {
    expect run_command("old new").stdout.contains("mail is lost for example.com\n")
  })
}

test "an opening $ORIGIN isn't taken for the domain if it leaves records out" with scenarios {
  lab = "$ORIGIN lab.example.com.\na A 192.0.2.1\n"
  with_files(lab + "example.com. MX 10 x.net.", lab, () => {
    expect run_command(each("old new", "new old")) == refusal(
      "old:3: example.com is outside the $ORIGIN lab.example.com, so give the domain with --domain"
    )
  })
}

test "an opening $ORIGIN above the domain isn't taken for it" with scenarios {
  with_files(
    "$ORIGIN com.\nexample NS x.net.\n MX 10 x.net.",
    "$ORIGIN example.com.\n@ NS x.net.",
    () => {
      expect run_command("old new")
        == refusal("the domain could be com or example.com, so give it with --domain")
      expect run_command("old old") == refusal(
        "old:2: every record is delegated from the $ORIGIN com, so give the domain with --domain"
      )
    },
  )
}

test "files that open with different origins need --domain" with scenarios {
  old_file = """
    $ORIGIN lab.ex.com.
    www A 192.0.2.1
    """
  new_file = """
    $ORIGIN ex.com.
    www.lab A 192.0.2.1
    """
  with_files(old_file, new_file, () => {
    expect run_command("old new")
      == refusal("the domain could be lab.ex.com or ex.com, so give it with --domain")
  })
}

test "files for two different domains are refused" with scenarios {
  with_files("example.com. SOA x", "example.net. SOA x", () => {
    expect run_command("old new") == refusal("new:1: this file is for example.net, not example.com")
  })
}

test "a second --domain is refused" with scenarios {
  file = "$ORIGIN ex.com.\n@ A 192.0.2.1\n@ MX 10 mail\nmail A 192.0.2.25\n"
  with_files(file, file, () => {
    ran = run_command("old new {each("--domain other.com", "-d ex.com")} --domain ex.com")
    expect ran.exit_code == 2 and ran.stdout == ""
    expect ran.stderr.contains("--domain was given twice")
  })
}

// Writes records in any order, each under an origin that's at or above its owner.
fn scatter(records: [(Str, Str)], edit rng: Rng) -> Text {
  var blocks = records.map(((owner, rest)) => {
    match rng.below(3) {
      0 => "$ORIGIN {owner}.\n@ {rest}\n"
      1 => "$ORIGIN example.com\n{owner.trim_suffix(".example.com").replace("example.com", "@")} {rest}\n"
      else => "{owner}. {rest}\n"
    }
  })

  rng.shuffle(edit blocks)
  blocks.join("")
}

test "in any layout, the whole domain is compared or --domain is asked for" (
  seed: u64,
  has_soa: (Bool, Bool),
) with scenarios {
  var rng = random.new(seed)
  var kept: List<(Str, Str)> = [("a.lab.example.com", "TXT x"), ("lab.example.com", "TXT y")]
  var with_mail = kept + [("example.com", "MX 10 x.net.")]
  if has_soa.0 { with_mail.push(("example.com", "SOA x")) }
  if has_soa.1 { kept.push(("example.com", "SOA x")) }

  with_files(scatter(with_mail, edit rng), scatter(kept, edit rng), () => {
    ran = run_command("old new")
    if ran.exit_code == 2 {
      expect has_soa == (false, false) and ran.stderr.ends_with("with --domain\n")
    } else {
      expect ran.exit_code == 1 and ran.stdout.starts_with("example.com: 1 finding ")
      expect ran.stdout.contains("mail is lost for example.com\n")
    }
  })
}
