#!/bin/sh
# Tests the output and exit codes of the built program, $PROGRAM. It runs in an empty folder.
set -e

# Runs a command, saves what it prints in the files out and err, and checks its exit code.
expect_exit() {
  expected_code=$1
  shift
  code=0
  "$@" > out 2> err || code=$?
  if [ "$code" != "$expected_code" ]; then
    echo "$*: expected exit code $expected_code, but got $code: $(cat err)"
    exit 1
  fi
}

expect_text() {
  grep -qF -- "$2" "$1" || { echo "expected '$2' in $1, but got: $(cat "$1")"; exit 1; }
}

# Yellow beside black. Octal 000 is solid ink, and 377 is none.
plate() { printf "P5\n3 1\n255\n$1"; }
plate '\377\377\377' > blank
plate '\000\377\377' > yellow
plate '\377\000\000' > black

expect_exit 0 "$PROGRAM" plates blank blank yellow black --out trapped --width 1
plate '\000\000\377' | cmp - trapped/yellow.pgm
cmp black trapped/black.pgm

# A plate can come through a pipe.
mkfifo pipe
timeout 20 sh -c 'cat yellow > pipe' &
expect_exit 0 "$PROGRAM" plates blank blank pipe black --out piped --width 1
wait
cmp trapped/yellow.pgm piped/yellow.pgm

# Originals are safe even if a pipe hides where they came from.
mkdir cover
cp yellow cover/yellow.pgm
cat cover/yellow.pgm | expect_exit 2 "$PROGRAM" plates blank blank /dev/stdin black --out cover
expect_text err '--out'
cmp yellow cover/yellow.pgm

# A link doesn't hide that an input would be replaced.
ln -s trapped/yellow.pgm link
expect_exit 2 "$PROGRAM" plates blank blank link black --out trapped
expect_text err 'would replace an input plate'

# A header can promise far more than the memory holds.
printf 'P5\n2147483647 2147483647\n255\nabc' > liar
expect_exit 1 "$PROGRAM" plates liar liar liar liar --out none --width 2147483647
expect_text err 'it ends before its last row'

expect_exit 0 "$PROGRAM" --help
expect_text out usage
