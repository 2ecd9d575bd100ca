# movecheck

Compares a domain's old and new zone files by the answers they would give, following aliases,
wildcards and delegated subdomains. It groups the changed answers under the record that caused them,
and puts lost mail delivery first. It also checks who may still send the domain's mail. It reads only
the files that you name, and never uses the network.

    stet build -o tmp/movecheck
    tmp/movecheck example/old.zone example/new.zone --moves example/moves.txt

That report begins:

    example.com: 2 findings from 56 trial lookups
    2 answers changed as the table of moves intends

    == Lost mail delivery ==

    1. mail.example.com A was removed
       old file, line 8: 192.0.2.25
       mail is lost for example.com, www.example.com
       lookup mail.example.com A
         old: 192.0.2.25
         new: no answer

    == Senders no longer allowed ==

    example.com: 192.0.2.25 gets fail

It goes on with other changes to mail, lost, changed and new answers, accepted findings, alias loops,
and warnings. A lookup such as `*.apps.example.com` stands for all the unlisted names that it would cover.

| Exit code | Meaning |
|-|-|
| 0 | No findings, no sender refused, and no alias loop in the new file. There may be accepted findings and warnings. See [Limits](#limits). |
| 1 | There are findings that aren't accepted, a sender is no longer allowed (a stranger included), or the new file has an alias loop. |
| 2 | The command line or a file is wrong. A mistake in a file comes with its line. |
| 3 | The report couldn't be written. |
| 141 | The report's reader went away, as `head` does. |

## Input

**Zone files** are in the standard format that providers export (RFC 1035). If neither names its
domain by an SOA record, and their opening `$ORIGIN` leaves any doubt, you're asked to add `--domain
example.com`. The types compared are A, AAAA, AFSDB, ALIAS (or ANAME), CAA, CERT, CNAME, DHCID, DS,
HINFO, HTTPS, KX, LOC, MX, NAPTR, NS, OPENPGPKEY, PTR, RP, SMIMEA, SPF, SRV, SSHFP, SVCB, TLSA, TXT
and URI. Times to live, SOA, the domain's own NS records and the records that sign a zone aren't
compared. Any other type (such as DNAME), `$INCLUDE` and `$GENERATE` are refused, since skipping them
could hide a change.

Two texts at a name are two records unless they match exactly, in case and in cuts, so a second SPF or DMARC
policy is a change. If the old file signs the domain with a DNSKEY that the new file lacks, you get a warning
to check the DS record at the registrar. It changes no exit code.

A record that has slipped onto a signing record's line is refused if any of its words can't belong in
that key, signature, digest or list of types. **Some can't be told from a value, and are skipped:**
`www CNAME web` or `www TXT "hello"` after a key with no `=` at its end, `mx CNAME ns` after a list of
types, and any words that fill the missing fields of a signing or SOA record that was cut short. A list
of types takes IANA's names. Write a newer type by its number, as in `TYPE300`.

**The table of moves,** given by `--moves FILE`, has a line for each server that's meant to move. A change
that it wholly explains isn't a finding, unless mail is lost by it. A move doesn't explain an MX, SRV or NS
record whose new host has no address. Nor does it explain one of those, or an alias, whose new host only a
wildcard answers for, unless that leads to the old server as it is after the moves.

    192.0.2.80 -> 198.51.100.80    # an address moves to another of its family
    mx.oldhost.example -> mx1.newhost.example mx2.newhost.example

The table also explains an SPF policy in which each term that names a moved server has become, in its
place, one like it for each replacement. The old term may stay among them, with a warning. That covers
`ip4` and `ip6` for a single address, and the hosts of `a`, `mx`, `include` and `redirect`. It's still a
finding if the new file shows that a new host lacks the address, MX record or one policy that it needs.

**The accept list,** given by `--accept FILE`, has a name and a type for each record whose finding you've
already looked at. Names are relative to the domain, as in a zone file, but a full name within the domain
needs no final dot, so you can copy it from a report. `*` is only the wildcard's own record. A line that
matches no finding does no harm, so one list can serve many domains.

    cpanel A    # the old control panel
    default._domainkey TXT

A finding with a listed record in its heading moves to the section "Accepted", and no longer gives exit
code 1. That takes in any change to the record, and every lookup under it. **Lost mail delivery is never
accepted,** even if its record is listed, and nor is a refused sender or an alias loop. Nor is a finding
that leaves the host of an alias, or of an MX, SRV or delegating NS record, with no address. Each such record
gets a warning:

    new file, line 5: www.ex.com CNAME still points at cpanel.ex.com, which has lost its address

You can give `--moves` and `--accept` several times, in any order. All the tables are read as one, and so are
all the lists. A second `--domain` is refused.

## Senders

Each name that has its own SPF policy (a TXT text whose first word is `v=spf1`) in the old file is
checked, unless its first label begins with `_`, or its TXT lookup now leaves the domain or meets a
delegation. Its senders are the addresses that pass that policy by RFC 7208, among the old file's A and
AAAA records, the single addresses in its policies, and the table's left sides. Each has to pass in the
new file, at every address that the table moves it to. If not, it gets a line, which isn't counted as a
finding:

    ex.com: 198.51.100.25 (moved from 192.0.2.25) gets fail; not checked: include:spf.mailer.example ptr

Each of those names is also tried with a stranger, an address that no term but `all` matches. If that gets
`permerror` in the new file but not the old, and the name has no other line, it gets this one:

    ex.com: other senders get permerror

**The files can't settle `exists`, `ptr`, a term with a macro, or a lookup that leaves the domain or
meets a delegation.** Such a term counts toward the limit of ten lookups, and is passed over, though `mx`
still matches by any host whose address the file gives. So a real mail server may allow an address whose
line says "not checked". A sender that only such a term allowed isn't checked at all, and nor are the
lookups inside an outside policy counted. The RFC's other limits aren't applied.

## Limits

A zone of 200,000 records takes about 5 seconds and 400 MB. These are slower:

| Zone | Cost |
|-|-|
| A chain of 2,000 aliases, growing with the square of its length | 15 s |
| 50,000 policies and 50,000 addresses | 5 to 10 s more, or 157 s if all include one list of 2,000 |
| 200,000 records in 40,000 delegations | 15 s |
| 200,000 very deep names, as in an IPv6 reverse zone | over 2 minutes, and 14 GB |
| 200,000 hosts that give way to a wildcard alias, with eight types of record | 13 s and 5 GB |
| One changed range that refuses 5,000 senders at each of 5,000 names | 28 s and 9 GB, for 25 million lines |

**This harm can still pass with exit code 0,** and only a lost key gets a warning:

- **Signing.** The domain loses a key. A delegation moves and keeps its old DS record. A record vanishes
  on a signing record's line, as above.
- **The files.** A `--domain` above the real one makes every record seem delegated, so even lost mail passes.
  An alias whose target lacks its final dot is dropped. Both files have the same fault, such as two policies.
- **Hosts.** The domain's own name servers, or an HTTPS record's moved host, have no address. An HTTPS hint
  keeps an old address. An MX or NS host becomes an alias. An alias that moves gains records, such as CAA.
- **Senders.** An outside policy doesn't allow a server's new address, or adds too many lookups. A policy
  goes over SPF's limit of two empty lookups.
- **Accepting.** All that's under a listed heading passes: a wildcard that a new name hides, a new address
  in an alias's place, a name server's lost or mistyped glue, or mail that an alias now sends out of the domain.

## What's proved, and what's tested

The proofs cover the check itself, from the records that were read to the findings and loops, and part of
the check of senders. They say nothing of a run that panics, and it's only tested that none does. They know
only the two files, so a host outside the domain or under a delegation is taken to have what it needs.

- **The check always ends,** whatever loops the aliases and policies have.
- **Findings are real.** Each has a lookup, and each of its lookups gets different answers from the two
  sides. That two spellings of a value are read alike is only tested.
- **Every trial lookup that changes is in a finding,** accepted or not, unless the table of moves explains
  it by the rules in NOTES.md (src/move_rules.stet). The trials include the domain and each name in it that
  a record belongs to or points at. Each is tried with A, AAAA, MX and every other compared type in either
  file, except CNAME, ALIAS and NS. It's only tested that the trials stand for all other names, and that a
  change which the table explains is in fact left out.
- **A finding is accepted just if the record in its heading is on your list,** it isn't lost mail, and
  none of its A or AAAA lookups is of a host that a record relies on and that now gets no answer to either.
  Accepted findings are kept whole and in order, and an empty list changes no finding. Which record heads a
  finding, and which lookups go under it, is only tested. So it isn't proved that your listed record caused
  all that's accepted with it.
- **No list or table passes a record whose host has lost its address.** If the host of an alias, MX, SRV or
  delegating NS record in the new file had an address and now has none, the check fails. That leaves out
  glue, since a host under a delegation is taken to have an address. The warnings are only tested.
- **A move excuses no lost host or text that it doesn't move.** If the table explains a change, each host or
  text in the old answer's records is still in the new answer, unless the table moves that host, or the text
  is a policy. Addresses aren't held to this: an alias to a moved host's replacement may get any.
- **A move changes only the moved servers in a policy.** The words that name no server stay the same and in
  order. A term goes only if its server moves. A new term is like the old one, and names that server or a
  replacement, which has the address, MX record or one policy that it needs. Which server a term names, and
  which terms are alike, is only tested. The new policy may still be invalid, as with two `redirect` terms,
  which is left to the check of senders.
- **A move passes no new MX, SRV or NS host that has no address.** That's proved for the lookup of the
  record's own name, and not for one that an alias now sends there. Other hosts, such as an HTTPS record's,
  aren't checked for an address.
- **Just the senders that no longer pass are listed,** each with its verdict. What's proved is the judging,
  once the policies have been read: each sender's addresses after the moves are taken through the terms,
  includes and redirects, up to ten lookups (src/policy_rules.stet). Likewise, just the names where a stranger
  newly gets `permerror`, and no sender is refused, get the line for other senders. It's only tested which
  names and senders are chosen, and how a policy is read: whether it's valid, what each term matches, which
  terms count toward the ten, and which go unchecked.
- **Lost mail comes first.** Findings are sorted worst first, and so are the accepted ones. If a tried name
  loses its mail by the rules in NOTES.md (src/mail_rules.stet), a finding under "Lost mail delivery" names
  it, whatever the accept list says. No table of moves can hide that a name had a mail server and now has
  nowhere to take its mail. It's only tested that no other name is said to lose mail.
- **A name with records beats a wildcard.** When a lookup reaches such a name, directly or through an alias,
  and it isn't delegated, the lookup gets the name's own records, follows its own alias, or gets no answer.
  Which wildcard or delegation answers for any other name is only tested.
- **Every alias loop is found.** Each name that an address lookup goes round for ever, in either file,
  is in a reported loop, and each reported loop is real. That it's listed only once is only tested.
- **Order and case are forgotten as records are stored.** A zone holds just the records that were read,
  in whatever order they came, apart from the domain's own NS records and those outside it. A record's name
  and hosts never hold a capital letter. Names inside a text, and that the report then comes out the same,
  are only tested. Texts that are alike are told apart by a number, which two share only if their strings
  match exactly. That each record is given its number, and so that two policies count as two, is only tested.

The claims on findings, moves, mail and loops trust the program's own lookups. They also trust it on which
hosts a wildcard answers for, and which are written as addresses. Reading the files, the tables and the lists,
printing the report and the exit code are only tested.

Random tests compare the check with a plain name server and a plain reading of the rules, which share no
code with the program. They also check that a wildcard for some other server hides no lost mail, that the
record in a heading differs between the files, and that the printed report has every change, loss and loop.
With a random accept list, the report is compared with the one without it, rearranged as text. Choosing the
domain, respelling values, counting alike texts, splitting tables and lists among files, and the warnings for
a lost address or key have random tests too.

Only examples test macros and the finer points of a policy's grammar, the rest of reading the input, which
record heads a finding, the other warnings, the exit codes and the report's wording. The program hasn't been
compared with a real name server or SPF checker.
