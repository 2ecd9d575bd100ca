#!/bin/sh
# Runs the built program, $PROGRAM, on a huge zone, a long chain of aliases and huge policies.
set -eu

# Prints a zone of 200,000 records, whose hosts' addresses begin with the given number.
large_zone() {
  awk -v net="$1" 'BEGIN {
    print "$ORIGIN example.com.\n* A 192.0.2.1"
    for (i = 0; i < 50000; i++) {
      printf "h%d A %d.0.%d.%d\n TXT \"host %d\"\n MX 10 mail.example.net.\n", i, net, i / 256, i % 256, i
      printf "w%d CNAME h%d\n", i, i
    }
  }'
}

# Prints 500 aliases in a row, and then the given record.
chain() {
  awk -v last="$1" 'BEGIN {
    print "$ORIGIN example.com."
    for (i = 0; i < 500; i++) printf "c%d CNAME c%d\n", i, i + 1
    print "c500 " last
  }'
}

# Runs the program with the arguments after the first two, and checks its exit code and first line.
expect_summary() {
  expected="$1 example.com: $2"
  shift 2
  code=0
  "$PROGRAM" "$@" > out || code=$?
  actual="$code $(head -n 1 out)"
  [ "$actual" = "$expected" ] || { echo "$*: expected '$expected', but got '$actual'"; exit 1; }
}

large_zone 10 > old.zone
large_zone 11 > new.zone
awk '$2 == "A" && $1 != "*" { to = $3; sub(/^10/, "11", to); print $3 " -> " to }' old.zone > moves
expect_summary 1 '50,000 findings from 400,008 trial lookups' old.zone new.zone
expect_summary 0 '0 findings from 400,008 trial lookups' old.zone new.zone --moves moves

# The list has 200,000 lines, which accept all the findings but one.
awk 'BEGIN {
  for (i = 1; i <= 50000; i++) printf "h%d A\nh%d TXT\nw%d CNAME\nh%d.example.com a\n", i, i, i, i
}' > accept
expect_summary 1 '1 finding from 400,008 trial lookups' old.zone new.zone --accept accept
[ "$(sed -n 2p out)" = '49,999 findings accepted' ]
[ "$(grep -c ' A was changed$' out)" = 50000 ]

chain 'A 192.0.2.1' > old.zone
chain 'CNAME c0' > new.zone
expect_summary 1 '1 finding from 1,506 trial lookups' old.zone new.zone
[ "$(grep -c '^new file: c0.example.com -> c1.example.com' out)" = 1 ]

# Every link of the chain moves, and the new chain ends at a wildcard for some other server.
chain 'A 192.0.2.1' > old.zone
chain 'CNAME gone' | sed 's/c\([0-9]\)/d\1/g' > new.zone
printf 'c0 CNAME d0\n* A 192.0.2.80\n' >> new.zone
awk '$1 ~ /^c/ { print $1 ".example.com -> d" substr($1, 2) ".example.com" }' old.zone > moves
expect_summary 1 '1,003 findings from 4,518 trial lookups' old.zone new.zone --moves moves

# Prints a zone in which 500 hosts include a list of 2,000 addresses that begin with the given
# number. Two more policies could take for ever: one includes itself 50 times, and the other names
# two servers that swap, 200 times each.
policies() {
  awk -v net="$1" 'BEGIN {
    printf "$ORIGIN example.com.\n_spf TXT v=spf1"
    for (i = 0; i < 2000; i++) printf " \" ip4:%d.0.%d.%d\"", net, i / 256, i % 256
    printf "\nloop TXT v=spf1"
    for (i = 0; i < 50; i++) printf " \" include:loop.example.com\""
    printf "\nswap TXT v=spf1"
    for (i = 0; i < 400; i++) printf " \" ip6:::%d\"", 1 + (net + i) % 2
    for (i = 0; i < 500; i++) printf "\nh%d TXT \"v=spf1 a include:_spf.example.com -all\"", i
  }'
}

policies 10 > old.zone
policies 11 > new.zone
awk 'BEGIN {
  print "::1 -> ::2\n::2 -> ::1"
  for (i = 0; i < 2000; i++) printf "10.0.%d.%d -> 11.0.%d.%d\n", i / 256, i % 256, i / 256, i % 256
}' > moves
expect_summary 0 '0 findings from 2,016 trial lookups' old.zone new.zone --moves moves

echo '10.0.3.7 -> 11.0.3.7' > moves
expect_summary 1 '0 findings from 2,016 trial lookups' old.zone old.zone --moves moves
[ "$(grep -c ' gets ' out)" = 500 ]
[ "$(grep -c ': 11.0.3.7 (moved from 10.0.3.7) gets fail$' out)" = 500 ]

# Two tables give the policy that all the hosts include a second redirect.
policies 10 | sed '/^_spf/s/.*/_spf TXT "v=spf1 redirect=a.example"/' > old.zone
sed 's/redirect=a.example/redirect=b.example redirect=c.example/' old.zone > new.zone
echo 'a.example -> b.example' > moves
echo 'a.example -> c.example' > more_moves
expect_summary 1 '0 findings from 2,016 trial lookups' old.zone new.zone -m moves -m more_moves
[ "$(grep -c ': other senders get permerror$' out)" = 500 ]

# 50,000 listed hosts are dropped from under their aliases, and all but one of 50,000 keys are kept.
awk 'BEGIN {
  print "$ORIGIN example.com."
  for (i = 0; i < 50000; i++) printf "h%d A 192.0.2.1\nw%d CNAME h%d\n@ DNSKEY 257 3 13 k%d\n", i, i, i, i
}' > old.zone
grep -v -e ' A ' -e ' k49999$' old.zone > new.zone
awk '$2 == "A" { print $1 " A" }' old.zone > accept
expect_summary 1 '50,000 findings from 300,003 trial lookups' old.zone new.zone --accept accept
[ "$(grep -c ', which has lost its address$' out)" = 50000 ]
[ "$(grep -c '^old file, line 150001: example.com is signed with a key' out)" = 1 ]

# One name has 50,000 texts that are alike but for their cuts, and loses one.
awk 'BEGIN {
  print "$ORIGIN example.com."
  for (i = 0; i < 50000; i++) {
    printf "@ TXT x"
    for (bit = 1; bit < 65536; bit *= 2) printf "%sx", int(i / bit) % 2 ? " " : ""
    print ""
  }
}' > old.zone
sed 2d old.zone > new.zone
expect_summary 1 '1 finding from 4 trial lookups' old.zone new.zone
