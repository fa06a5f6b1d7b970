#!/bin/sh
# Tests the output and exit codes of the built program, $PROGRAM. It runs in an empty folder.
set -eu

# Runs a command, saves what it prints in the files out and err, and checks its exit code.
expect_exit() {
  expected_code=$1
  shift
  code=0
  "$@" > out 2> err || code=$?
  if [ "$code" != "$expected_code" ]; then
    echo "$*: expected exit code $expected_code, but got $code: $(cat err)"
    exit 1
  fi
}

expect_text() {
  grep -qF -- "$2" "$1" || { echo "expected '$2' in $1, but got: $(cat "$1")"; exit 1; }
}

example=$(dirname "$0")/../example
office=$example/office.txt

expect_exit 0 "$PROGRAM" "$office" "$example/petrel"
expect_text out 'Petrel: the papers are in order'

expect_exit 1 "$PROGRAM" "$office" "$example/sea-wren"
diff "$example/sea-wren-reply.txt" out

# Prints the first example in README.md that begins with this line.
readme_example() {
  awk -v first="    $1" '
    $0 == first { is_inside = 1 }
    is_inside && /^[^ ]/ { exit }
    is_inside && $0 == "" { gap = gap "\n" }
    is_inside && $0 != "" { print gap substr($0, 5); gap = "" }
  ' "$example/../README.md"
}

# The examples in README.md run as they're shown.
readme_example 'Port Halcyon Clearance Office' | diff - out
mkdir small
readme_example 'office: Port Halcyon' > small.txt
readme_example 'form: crew list' > small/crew.txt
readme_example 'form: passport' > small/papers.txt
expect_exit 0 "$PROGRAM" small.txt small

expect_exit 2 "$PROGRAM" "$office" missing
expect_text err 'no such file or folder'

# A reply that was lost isn't a clearance.
if [ -w /dev/full ]; then
  expect_exit 3 sh -c '"$@" > /dev/full' sh "$PROGRAM" "$office" "$example/petrel"
  expect_text err 'the reply is incomplete'
fi

expect_exit 0 "$PROGRAM" --help
expect_text out usage

# A skipper's link isn't followed to another boat's forms, and a pipe doesn't hang the check.
mkdir odd
cp "$example/petrel/forms.txt" other.txt
ln -s ../other.txt odd/link.txt
mkfifo odd/pipe
expect_exit 1 "$PROGRAM" "$office" odd
expect_text out 'Request for corrections: Unnamed vessel'
expect_text out '. link.txt'
expect_text out '. pipe'

# Far more people than a yacht carries. Each has a passport that runs out, and lacks two papers.
mkdir large
awk -v people=2000 'BEGIN {
  print "form: arrival notice\nvessel: Ark\narrival: 2027-02-01\ndeparture: 2027-02-20"
  print "skipper: P 1\npeople aboard: " people "\nanimals aboard: no\nlast port: Port 1\ncargo: none"
  for (i = 1; i <= 100; i++) print "port: Port " i "\ncountry: Brazil\nleft: 2027-01-20"
  print "form: crew list\nvessel: Ark\npeople aboard: " people
  facts = "\ndate of birth: 1980-01-01\nnationality: Dutch"
  for (i = 1; i <= people; i++) print "person: P " i facts
  for (i = 1; i <= people; i++) {
    print "form: passport\nperson: P " i facts "\nissued: 2020-01-01\nexpires: 2027-03-01"
  }
}' > large/forms.txt
expect_exit 1 "$PROGRAM" "$office" large
expect_text out 'Request for corrections: Ark (6,002 items)'
[ "$(grep -c '^ *Why: ' out)" = 6002 ] || { echo "the reply doesn't give 6,002 reasons"; exit 1; }
expect_text out '6002. P 2000: proof of identity'

# That reply is more than a pipe holds, so it's lost if the reader goes away.
{ code=0; "$PROGRAM" "$office" large 2> err || code=$?; echo "$code" > code; } | true
[ "$(cat code)" = 3 ] || { echo "a closed pipe gave exit code $(cat code), and not 3"; exit 1; }
expect_text err 'the reply is incomplete'

# A thousand people have a slip on their passport, and a thousand more aren't listed.
mkdir slips
awk -v people=1000 'BEGIN {
  print "form: arrival notice\nvessel: Ark\narrival: 2027-02-01\ndeparture: 2027-02-20"
  print "skipper: Zoë 1\npeople aboard: " people "\nanimals aboard: no\nlast port: Vigo\ncargo: none"
  print "port: Vigo\ncountry: Spain\nleft: 2027-01-20"
  print "form: crew list\nvessel: S/Y Ark\npeople aboard: " people
  facts = "\ndate of birth: 1980-01-01\nnationality: French"
  for (i = 1; i <= people; i++) print "person: Zoë " i facts
  for (i = 1; i <= people; i++) {
    print "form: passport\nperson: " i ", ZOE" facts "\nissued: 2020-01-01\nexpires: never"
    print "form: passport\nperson: Guest " i facts "\nissued: 2020-01-01\nexpires: 2021-01-01"
  }
}' > slips/forms.txt
expect_exit 1 timeout 20 "$PROGRAM" "$office" slips
expect_text out 'Request for corrections: Ark (4,004 items)'
expect_text out '3. "Ark" and "S/Y Ark" may be the same vessel'
expect_text out '1003. "Zoë 1000" and "1000, ZOE" may be the same person'
expect_text out '3004. Zoë 1000: proof of identity'
expect_text out '4004. Guest 1000 (if aboard): proof of identity'

# A registration is renewed every day for twelve years, and its forms come last first.
mkdir renewals
awk '{ print } $0 == "document: registration" { print "renewable: yes" }' "$office" > renewing.txt
sed -e 's/^departure: .*/departure: 2038-12-31/' -e 's/^expires: 2030-.*/expires: never/' \
  -e '/^form: registration/,/^$/s/never/2026-12-31/' "$example/petrel/forms.txt" > renewals/a.txt
awk 'BEGIN {
  split("31 28 31 30 31 30 31 31 30 31 30 31", days)
  for (year = 2038; year >= 2027; year--) for (month = 12; month >= 1; month--) {
    for (day = days[month] + (month == 2 && year % 4 == 0); day >= 1; day--) {
      date = sprintf("%d-%02d-%02d", year, month, day)
      print "form: registration\nvessel: Petrel\nissued: " date "\nexpires: " date
    }
  }
}' > forms.txt
cp forms.txt renewals/b.txt
expect_exit 0 timeout 20 "$PROGRAM" renewing.txt renewals

# One of them doesn't say when it expires, and then one is for the wrong day.
sed '/^expires: 2032-02-29/d' forms.txt > renewals/b.txt
expect_exit 1 timeout 20 "$PROGRAM" renewing.txt renewals
expect_text out 'Request for corrections: Petrel (2 items)'
[ "$(grep -c 'until the dates are settled' out)" = 1 ] || { echo "expected one unsettled"; exit 1; }

sed 's/2032-02-29/2032-02-28/' forms.txt > renewals/b.txt
expect_exit 1 timeout 20 "$PROGRAM" renewing.txt renewals
expect_text out 'Expired, or not valid for the required dates'
