# Notes

## Rules that must always hold

1. Every finding shows a lookup whose answers really differ between the two files, and blames a record
   that really differs.
2. No changed answer goes unreported, unless my table of moves explains it.
3. The order of records, tables and lists never makes a difference, and nor does the letter case of names,
   though two texts in one file that differ only in case are two records.
4. No table or list that I name is ignored.
5. A name that's listed is never answered by a wildcard.
6. Every alias loop is reported, and no loop or policy hangs the check.
7. Lost mail delivery comes first, and no wildcard or planned move hides it.
8. A planned move never passes an MX, SRV or NS record whose new host the new file shows to have no
   address. It excuses no change in a text but that of the servers it moves.
9. Every sender that no longer passes after the moves is reported, and no other, even if no answer
   changed or the table explains every change. So is a policy that now gives a stranger `permerror`.
10. Two policies at a name are never taken for one.
11. A finding is accepted only if I listed its record, so an empty list, or none, leaves no trace in the
    report or the exit code. Accepting never hides lost mail, a refused sender, an alias loop or a warning.
    Nor does it pass an alias, MX, SRV or NS record whose host has lost its address, except for glue that I
    list myself: with `lab NS ns.lab` kept, a dropped `ns.lab A` may be accepted.

## Other rules

Answers:
- Only where a lookup ends counts. An alias and a record that give the same address don't differ.
- A chain of aliases is followed however long it is, though resolvers give up.
- Every alias loop is listed in a section of its own. One that's in both files changes no answer, so it
  isn't a finding.
- "No such name" and "no records of that type" are both "no answer".
- A lookup stops where it leaves the file. Aliases to two different outside names differ, and so do
  referrals with different servers, or different addresses for servers in any delegated subdomain.
- An ALIAS answers A and AAAA lookups that its name has no records for. A CNAME at the domain itself
  is read as an ALIAS.
- Within one file, a name's TXT or SPF texts are one record only if their strings match byte for byte.
  A quote always ends or begins a string, so `"a""b"` is `"a" "b"`.
- Between the files, a text's strings are joined, so where it's cut doesn't count, even in a DNS-SD
  record. How many of a name's texts are alike does count, and the report shows each as it would alone.
- Between the files, a text's case counts, but in an SPF policy only that of a macro's letter. Case is
  ignored in a CAA issuer, and in the domain of each `mailto:` address in the `rua` and `ruf` tags of a
  text whose first tag is `v=DMARC1`. It counts in the rest of that text, and in a URL.
- Case does count in a policy that's only its first word, so `V=SPF1` alone differs from `v=spf1`.
- An alias whose target lacks its final dot is relative, as the standard says.
- Other values are compared by what they mean. But a malformed LOC value, and an HTTPS or SVCB
  setting that's written by its number, as in `key3=`, are compared word for word.

Mail:
- Mail is lost for a name that had an MX host with an address, and now has none. Falling back to the
  name's own address is a loss too, unless that's where an old mail server is after the moves. For
  that, all of the name's A records, or all of its AAAA records, have to match the server's. Falling
  back to only some of its addresses is a loss.
- A host is a *stand-in* if a wildcard answers any step of its A or AAAA lookup in the new file, even
  with "no answer". It counts as a name's mail server only if it ends where one of that name's old
  servers is after the moves, matched as for falling back. A move to a stand-in's name is no match.
- A stand-in that was already the name's mail server also counts if its addresses are unchanged, or if
  a wildcard answered for it before too. That holds even where the table moves the mail server away
  from those addresses. If no server counts, mail is lost.
- In the new file, an MX host that's an IPv4 address with a final dot, such as `192.0.2.25.`, is no mail
  server, unless the old file gave that name the same host.
- A mail server that's an alias to such an address counts as outside the domain, so no mail is lost by it.
- With no MX record, only the domain itself is taken to have received mail, at its own address. It's
  then its own mail server, so its mail is lost if its ALIAS or its new MX record leads to a stand-in,
  unless that ends where the domain's own address did.
- A host outside the domain or under a delegation is taken to have an address, even if the delegation
  has lost its glue.
- Mail behind an outside alias or a delegation isn't known, so dropping either is only a lost answer.
  Nor is mail lost for a name that's now sent to either.
- A name that had MX records through an alias or a wildcard can lose its mail like any other. So dropping
  `cpanel CNAME @` is lost mail, and under `* CNAME @`, so is adding `default._domainkey TXT`.
- Other changes to MX records, to old mail servers' addresses, and to SPF, DKIM and DMARC come second. But a
  new address for a domain with no MX record is only a changed answer, unless mail is lost by it.
- For that ranking, any TXT or SPF text that begins with `v=spf1` counts as SPF, even `v=spf1mx`.

Policies:
- A *policy* is a TXT text whose first word is `v=spf1`, in any case, with no space before it. Only spaces
  part its words. A record of the type SPF isn't one.
- An address is judged as in RFC 7208, by that file's own lookups. It gets `permerror` for two policies at
  one name, a malformed term anywhere in a policy that's reached, a second `redirect` or `exp` there, an
  `include` or `redirect` of a name with no policy, or on reaching an eleventh term that needs a lookup.
  The RFC's other limits don't apply.
- `exists`, `ptr`, a term with a macro, and one whose lookup leaves the domain or meets a delegation are
  *unchecked*. Each counts once toward the ten, and is passed over. But `mx` still matches by any host whose
  lookup gives the address. `exp` and unknown modifiers are ignored, even with a macro.
- An alias loop, a null MX's host `.`, and a host with an empty or overlong label all have no records.
- An IPv4-mapped address, such as `::ffff:192.0.2.1`, is judged as any other IPv6 address is.

Senders:
- Each name whose own TXT record answers with a policy in the old file is checked, unless its first label
  begins with `_`, or its TXT lookup now leaves the domain or meets a delegation.
- That may be a wildcard, shown as `*.example.com`, but not an alias. So dropping `news CNAME @` is a
  finding, but gives no line under "Senders no longer allowed".
- Its *senders* are the addresses that get `pass` there, among the old file's A and AAAA records, the
  `ip4` and `ip6` terms for a single address in any of that file's policies, and the table's left sides.
- A sender that the table moves is tried at each of its replacements, and no longer at its old address.
  Moving a host's name moves no sender.
- A *stranger* is an address that no term but `all` matches, not even `ip4:0.0.0.0/0`. An `include` matches
  it if the included policy passes it by `all`.
- A checked name gets the line for other senders if a stranger gets `permerror` there in the new file but not
  the old, and the name has no other line. That line lists no unchecked terms.
- The section's lines are sorted as text, and aren't counted as findings.

Moves:
- Each move is made once, so servers can swap. Lines with the same left side add up.
- An answer that's only partly moved is a finding.
- An alias that now leads to a moved host's replacement is intended, if it still gets an answer. That
  excuses new addresses, but no change to other records that the old file gave, such as MX or TXT. It
  also excuses records of a type that the old file didn't give there, such as a new CAA.
- A move explains an MX, SRV or NS record or an alias whose replacement is a stand-in only if that ends where
  the old host is after the moves.
- A name server's replacements in delegated subdomains need, between them, just the old server's glue,
  after the moves. Each one inside the subdomain that it serves needs some. So glue for a server that
  had none is a finding.
- A policy's term *names a server* if it's `ip4` or `ip6` for a single address, however that's spelled, or
  `a`, `mx`, `include` or `redirect` with a host. Ranges never move.
- A move explains a TXT answer if each term that names a moved server has become, in its place, one term
  for each replacement, in any order, and otherwise alike. The old term may stay among them. All other
  terms and texts must be as before, and there can't be more texts than there were. Policies that are alike
  in one file need at least as many in the other that they come from, or turn into.
- A policy may not be tidied as its servers move. It's a finding if the spaces between terms change, if a
  `+` comes or goes, or if two terms whose servers merge become one.
- A moved policy is still a finding if the new file shows that a replacement host lacks what its term needs:
  an address, an MX record or exactly one policy. A wildcard may supply them.

Accepted findings:
- A listed record is accepted whether it was added, removed or changed, and with all the lookups in its
  finding, even those that another record has a part in. Listing a name that's only among those does nothing.
- A *dead end* is the host of a CNAME, ALIAS, MX, SRV or delegating NS record in the new file that gets "no
  answer" there to both A and AAAA. A host in an alias loop isn't one, since the loop already gives exit code 1.
- A listed finding with an A or AAAA lookup of a dead end stays in its usual place. Unless it's lost mail, each
  name and type that points at the host gets one warning that the host "has lost its address". A finding that
  isn't listed gives none.
- Accepted findings stay whole and in their order, and their numbers run on. The first line doesn't count
  them. If there are any, `2 findings accepted` or the like ends the opening lines.
- A line of the list has a name and a type that's compared, written as in a zone file, with its escapes
  and quotes. Any other line is refused, unless it's blank or a comment. A comment begins with `#` or `;`,
  so a `#` in a name is written `\#`.
- A name with no final dot is taken in full if that's within the domain, and is otherwise relative. So
  `www.example.com` never stands for `www.example.com.example.com`. `*` is only the wildcard's own record.
- As in a zone file, ANAME is ALIAS, and so is `@ CNAME`.
- A line gets no warning for being repeated, or for naming `@ NS` or a name outside the domain.

Warnings:
- One that says a record "still points at" a server is for a name and a type, and gives the line of the first
  such record, which may not be the one that names that server.
- A moved server that others move to gets that warning only if the name's records of that type are as they
  were, though the moves would change them. For TXT, only the policies count.
- If the old file has a DNSKEY at the domain itself whose key isn't in one there in the new file, there's one
  warning to check the DS record at the registrar, at the first such record's line. Only the key is compared:
  its case counts, and its spaces don't. One that's written in hex is compared as its base64 would be.
- Moves that weren't made come first, then lost addresses, a lost key, and records outside the domain.

Files:
- `--domain` names the domain, or else an SOA record in either file. An opening `$ORIGIN` does only if
  the files don't open with different ones, and neither has a record outside it or only delegated ones.
  A `--domain` is taken as it's given, and a second is refused, even if it's the same.
- A record outside the domain is ignored with a warning, and a file with only those is refused.
- A CNAME beside other records, an alias with two targets, a delegated wildcard and a name that isn't
  ASCII are refused.
- The domain's name may lack its final dot in `$ORIGIN` and as the SOA record's owner. So may a name
  above the domain, unless it's a single label.
- A line may end in LF, CR LF or CR alone.
- A word after the value of an SOA or NSEC3PARAM record is refused. So is one that can't belong in a
  signing record's key, signature, digest or list of types. Nothing else in those records is refused.
- So some slips are skipped unseen: `www CNAME web` or `www TXT "hello"` after a key with no `=` at its end,
  `mx CNAME ns` after a list of types, and any words that fill the missing fields of a signing or SOA record.
- A list of types takes IANA's names. A newer type is written by its number, as in `TYPE300`.
- In quotes, `\#` is the text `#`. Unquoted, it begins a value in hex, which is refused in any record
  that's compared.
