#!/bin/sh
# Builds the library for C, and runs its callers. It runs in the package's folder.
set -eu

stet build --lib c rationer.stet -o dist/c

compile() {
  program=$1
  shift
  cc -O2 -Wall -Wextra -Werror -iquote dist/c "$@" dist/c/rationer_rt.c dist/c/librationer.a -pthread -lm -o "$program"
}

# README.md's example runs as shown, and prints what it's said to.
block() { awk -v fence='```'"$1" '$0 == "```" { is_inside = 0 } is_inside { print } $0 == fence { is_inside = 1 }' README.md; }
block c > dist/example.c
block text > dist/example.txt
block sh | sed 's| example.c | -Wall -Wextra -Werror dist/example.c |; s|^stet .*|& >\&2|' | sh -eu > dist/printed.txt
test -s dist/example.txt
diff dist/example.txt dist/printed.txt

compile dist/test_api hosts/c/test_api.c
dist/test_api

compile dist/daemon hosts/c/daemon.c hosts/c/village.c
dist/daemon > dist/month.txt
cat dist/month.txt

# The columns of the totals are the generator, two essential lines, four neighborhoods and the mill.
awk '
  function expect(is_true, what) { checks++; if (!is_true) { print "FAILED: " what; failed = 1 } }
  $1 == "Total" {
    least = most = $5
    for (i = 6; i <= 8; i++) { if ($i < least) least = $i; if ($i > most) most = $i }
    expect($3 == 0 && $4 == 1, "essential lines are only dark while the village is first switched on")
    expect(least > 0 && most - least <= 60, "the neighborhoods share their dark time to within an hour")
    expect(most < 28 * 1440 / 6, "each neighborhood is lit for five sixths of the month")
    expect($9 < 28 * 1440 * 3 / 4, "the mill gets its turns")
  }
  $1 == "Starts," {
    expect($3 <= 28, "the generator starts once a day at most, on average")
    for (i = 6; i <= 10; i++) expect($i <= 2 * 28, "no line flickers")
  }
  $1 == "Overloads:" { expect($2 == 0, "no load or surge trips the inverter") }
  END { exit failed || checks != 11 }
' dist/month.txt

# With no bedtime, the month is just as it was recorded.
diff test/month.txt dist/month.txt

dist/daemon 22:00 > dist/bedtime.txt
cat dist/bedtime.txt

# The row for the evenings has nothing under the generator.
awk '
  function expect(is_true, what) { checks++; if (!is_true) { print "FAILED: " what; failed = 1 } }
  $1 == "Total" {
    least = most = $5
    for (i = 6; i <= 8; i++) { if ($i < least) least = $i; if ($i > most) most = $i }
    expect($3 == 0, "the clinic is never dark")
    expect(most - least <= 120, "the neighborhoods share their dark time to within two hours")
    expect($5 + $6 + $7 + $8 <= 30000, "the month has at most 30,000 dark minutes")
  }
  $1 == "Evenings" { expect($4 + $5 + $6 + $7 <= 4400, "the evenings have at most 4,400 dark minutes") }
  $1 == "After" { expect($3 == 0, "the generator never runs from bedtime until morning") }
  $1 == "Overloads:" { expect($2 == 0, "no load or surge trips the inverter") }
  END { exit failed || checks != 6 }
' dist/bedtime.txt

for bedtime in 17:59 8:00 24:00 22:60 22 22:00pm ''; do
  status=0
  dist/daemon "$bedtime" > dist/refused.txt 2>&1 || status=$?
  if [ $status != 1 ] || ! grep -q '^daemon: the bedtime has to be' dist/refused.txt; then
    echo "FAILED: a bedtime of '$bedtime' is refused"
    exit 1
  fi
done
