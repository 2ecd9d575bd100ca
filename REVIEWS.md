# Reviews

The owner has dealt with both reviews below. Five things were mended: a second policy, an accepted host that a
record points at, a move that breaks a policy, a lost DNSKEY and repeated options. The rest is settled as built,
and NOTES.md and README.md describe it.

## 2027-01-08, at 4161e67

I found no panic, and nothing wrong in how `--accept` reads its list or rearranges the report. There are
three bugs: one of speed, and two small ones. The gaps under "For the owner" matter more.

**What I tried:** odd accept lists (escapes, quotes, line ends, case, names copied from a report); accepted
records that aliases, wildcards, MX, SRV and SPF rely on; each gap that README.md and NOTES.md name; a
folder, `-` and a full disk in place of files; and zones of up to 200,000 records in eight shapes. I also ran
52,000 random pairs of zones with tables of moves and odd policies. Shuffling the records or changing the
case of their names altered only line numbers, and a random accept list moved just what NOTES.md says.

Below, `|` parts lines, and each file begins with `$ORIGIN ex.com.` unless it gives its own. BASE is
`@ A 192.0.2.1 | @ MX 10 mail | mail A 192.0.2.25`.

### Bugs, worst first

1. **Some zones of 200,000 records take minutes, or many gigabytes.** README.md gives about 5 seconds and
   400 MB for that size, and names only long alias chains and many policies as exceptions.
   - An IPv6 reverse zone, compared with itself, took **135 s and 14 GB** to report 0 findings. With 10,000
     records it took 7.5 s and 800 MB. This writes the large one:

         python3 -c 'import random
         print("$ORIGIN 8.b.d.0.1.0.0.2.ip6.arpa.")
         for i in range(200000):
             print(".".join("%016x" % random.getrandbits(64)) + ".0.0.0.0.1.0.0.0 PTR h%d.ex.com." % i)'

   - The old file has 200,000 `hN A` records, and the new one has `* CNAME out.example.` in their place.
     Both have one record each of A, MX, TXT, CAA, SRV, SSHFP, TLSA and HTTPS besides. That took 13 s and
     **5 GB**, for a report of 92 MB.
2. **A domain with no MX record isn't ranked as a mail server when its address changes.** Old:
   `@ A 192.0.2.1`. New: `@ A 192.0.2.2`. It should be under "Other changes to mail", since NOTES.md makes
   such a domain "its own mail server", and puts changes to old mail servers' addresses second. It's under
   "Changed answers". With `@ MX 0 @` in both files, it's ranked as mail.
3. **Case counts in a policy that has no terms.** Old: `x TXT "V=SPF1"`. New: `x TXT "v=spf1"`. There
   should be no finding, since NOTES.md says that in a policy only the case of a macro's letter counts. It
   reports `x.ex.com TXT was changed`, with exit code 1.

### For the owner to decide

Each of these follows README.md or NOTES.md, but could hurt. All but the first give **exit code 0 and no
warning**.

1. **An alias to the domain can't be accepted when it's dropped.** Old: BASE and `cpanel CNAME @`. New: BASE.
   List: `cpanel CNAME`. It stays under "Lost mail delivery", with exit code 1, because `cpanel.ex.com` had the
   domain's MX record through the alias. The ticket would accept it. So the first open question in NOTES.md
   costs more than it says: it takes in any `ftp`, `webmail` or `www` that's written this way.
2. **Accepting a record accepts all that breaks with it,** which matters when one list serves every customer.
   With `cpanel A` listed and dropped, each of these passes:
   - `www CNAME cpanel` in both files. The website is gone, which shows only under "Accepted".
   - `@ MX 0 cpanel` beside BASE's backup server, or `_imaps._tcp SRV 0 0 993 cpanel`, in both files. The
     report never mentions the MX or SRV record that now points at nothing.

   Likewise, with `* A 192.0.2.1` in both files, adding a listed `_acme-challenge.shop TXT` takes away
   `shop`'s address, and passes.
3. **A move can break an SPF policy whose senders are outside the domain.** Table:
   `spf.old.example -> a.new.example b.new.example`. Old: `@ TXT "v=spf1 redirect=spf.old.example"`. New:
   `@ TXT "v=spf1 redirect=a.new.example redirect=b.new.example"`. The new file alone shows that every sender
   gets `permerror`, yet the change is called intended. So is a move that turns ten `include` terms into eleven.
4. **An accepted heading can cover a record that isn't listed.** Old: `webmail CNAME mail`. New:
   `webmail A 203.0.113.6`. List: `webmail CNAME`. The heading says that the alias "was removed", and the new
   address passes with it. Listing `sub NS` for a changed delegation passes mistyped glue in the same way.
5. **Mail that's sent out of the domain isn't called lost, so it can be accepted.** Old: BASE and
   `shop MX 10 mail`. New: BASE and `shop CNAME shops.example.net.`. List: `shop CNAME`.
6. **HTTPS records aren't checked after a move.** A stale `ipv4hint=192.0.2.1` passes though the table moves that
   address. So does `@ HTTPS 0 cdn.old.example.` becoming `@ HTTPS 0 cdn`, with that move in the table and no
   record for `cdn`.
7. **A moved mail server may no longer be allowed to send.** Both files have
   `@ TXT "v=spf1 include:spf.old.example -all"`, and `mail` moves to `198.51.100.25`, as the table says. The old
   host's policy is unlikely to allow the new address, and nothing says that it wasn't checked.
8. **SPF's limit of two empty lookups isn't applied.** Drop and accept three hosts that an unchanged policy names
   by `a:` terms, ahead of `mx`. The mail server is taken to pass, though RFC 7208 advises `permerror`.
9. **A record on a signing record's line can vanish,** as README.md warns:
   `@ DNSKEY 256 3 13 abcd www CNAME web`.

## 2027-01-08, second review, at c0809b8

I found two more bugs: a wrong answer given without warning, and one of speed. The code hasn't changed since
the review above, so its bugs and gaps still stand, and aren't repeated here. `|` and BASE are as above.

**What I tried:** the same record, file or option given twice; a wrong `--domain`; providers' habits, such as
missing final dots, signed zones and UTF-16; 42 edge cases of a policy's grammar, which were all read as
RFC 7208 has them; pipes and a closed output; and large zones of delegations, shared policies, and aliases or MX
records that lead to one host. I also ran 148,000 pairs of files with damaged bytes, words and lines, of which
a third got as far as a report. None panicked or hung.

### Bugs, worst first

1. **A second SPF policy goes unseen if it differs from the first only in case, or in where it's cut.** That
   could happen when a provider adds its own copy beside the imported one. Old: BASE and
   `@ TXT "v=spf1 mx -all"`. New: the same, and also `@ TXT "v=spf1 MX -all"` or `@ TXT "v=spf1 " "mx -all"`.
   - A name server sends both records, since their bytes differ. NOTES.md gives `permerror` for "two policies
     at one name", so rule 9 calls for `ex.com: 192.0.2.25 gets permerror`, with exit code 1. Its rules on
     case and cuts say when two texts are alike, and not that two records count as one.
   - The program reports **0 findings, with exit code 0 and no warning**. If the second policy has a space
     at its end instead, it does give that line.
   - A second `_dmarc TXT "v=DMARC1; " "p=reject"` beside `"v=DMARC1; p=reject"` passes in the same way,
     though receivers ignore DMARC at a name that has two.
2. **Policies that include one list of addresses take minutes.** README.md says that 50,000 policies and 50,000
   addresses add 5 to 10 seconds. This zone has that many, and a list as long as the one in test/large.sh.
   Compared with itself, it took **157 s** to report 0 findings. With a list of 200 it took 18 s, and with no
   list or `include`, 6 s.

       python3 -c 'print("$ORIGIN ex.com.")
       ip = lambda i: "10.%d.%d.%d" % (i >> 16, i >> 8 & 255, i & 255)
       print("_spf TXT v=spf1", *("\" ip4:%s\"" % ip(3 * i) for i in range(2000)))
       for i in range(50000):
           print("h%d A %s\n TXT \"v=spf1 a include:_spf.ex.com -all\"" % (i, ip(i)))'

   A zone of 200,000 records in 40,000 delegations, with glue and DS records, also misses README.md's 5
   seconds. It took 15 s.

### For the owner to decide

None of these breaks a written rule, but each could hurt. The first seven give **exit code 0 and no warning**.

1. **A signed zone can become unsigned.** Old: BASE and `@ DNSKEY 257 3 13 abcd`. New: BASE. Unless the DS
   record at the registrar is removed first, resolvers that validate will refuse the whole domain. Likewise, a
   delegation that the table moves passes with its old DS record.
2. **A `--domain` above the real one checks nothing.** Both files have `$ORIGIN shop.ex.com.`, no SOA record,
   and `@ NS a.example.`. The old one has BASE too. With `--domain ex.com`, every record counts as delegated,
   and the lost mail passes. A guessed domain is refused when every record is delegated, but a given one isn't.
3. **A second `--moves` silently replaces the first.** Both files: BASE and `@ TXT "v=spf1 mx -all"`. A table
   with `192.0.2.25 -> 198.51.100.25` gives a refused sender and a warning. Name an unrelated table after it,
   and both vanish. Of two `--accept` lists, too, only the last is used.
4. **An alias whose target lacks its final dot can be dropped.** Old: BASE and `shop CNAME shops.example.net`.
   New: BASE. By the standard, that alias led nowhere, so no answer changes. But if the old provider only left
   the dot out of its export, a working name is lost.
5. **The domain's own new name servers may have no address.** Old: BASE and `@ NS ns1.old.example.`. New: BASE
   and `@ NS ns1`, with no record for `ns1`.
6. **An MX or NS host may become an alias.** With `web A 192.0.2.25` in both files, BASE's `mail A` becomes
   `mail CNAME web`. RFC 2181 forbids that, and some resolvers won't follow an alias for a name server.
7. **An alias that the table moves may gain any records.** Table: `w1.ex.com -> w2.ex.com`. Both files have
   `w1 A 192.0.2.2 | w2 A 192.0.2.3 | w2 CAA 0 issue ";"`, and `www CNAME w1` becomes `www CNAME w2`. It's called
   intended, though `www` can no longer get a certificate.
8. **A mail server that becomes an alias to an address isn't lost mail.** BASE's `mail A` becomes
   `mail CNAME 192.0.2.25.`, which resolves nowhere. It's only under "Other changes to mail", though the same
   slip in an MX record is a loss.
9. **Under `* CNAME @`, a new DKIM key is "Lost mail delivery".** Both files have BASE and that wildcard. Adding
   `default._domainkey TXT "k"` is said to lose the mail of `_domainkey.ex.com` and three names below it. So it
   can't be accepted, though it's the ticket's own example of a line in the list.
10. **One changed range can give millions of lines.** 5,000 hosts each have an address in 10.0.0.0/16 and a policy
    that includes `_spf`, whose `ip4:10.0.0.0/16` becomes `ip4:11.0.0.0/16`. A line for each name and sender
    makes 25 million, ahead of the one finding. That took 28 s and **9 GB**, for 10,001 records.
11. **A warning's line may be another record's.** With `@ TXT "verify"` on line 5 and a policy that names a moved
    server on line 7, the warning says line 5.
