#!/bin/sh
# Tests the output and exit codes of the built program, $PROGRAM. It runs in an empty folder.
set -eu

examples=$(dirname "$0")/../examples

# Runs a command, saves what it prints in the files out and err, and checks its exit code.
expect_exit() {
  expected_code=$1
  shift
  code=0
  "$@" > out 2> err || code=$?
  if [ "$code" != "$expected_code" ]; then
    echo "$*: expected exit code $expected_code, but got $code: $(cat err)"
    exit 1
  fi
}

expect_text() {
  grep -qF -- "$2" "$1" || { echo "expected '$2' in $1, but got: $(cat "$1")"; exit 1; }
}

expect_exit 0 "$PROGRAM" "$examples/pump.bin" "$examples"/*.lobj
expect_text out 'ringlog 2.0: identified'
expect_text out 'zpack 1.1 or 1.2: ambiguous'

expect_exit 1 "$PROGRAM" "$examples/pump.bin" "$examples/ringlog-3.0.lobj"
expect_text out 'No release fits.'

# A list passes its own check, and the README's filed list doesn't.
expect_exit 0 "$PROGRAM" "$examples/pump.bin" "$examples"/*.lobj --list
mv out list.csv
expect_exit 0 "$PROGRAM" "$examples/pump.bin" "$examples"/*.lobj --declared list.csv
expect_text out 'ringlog,2.0,identified,1,35,confirmed,'
expect_exit 1 "$PROGRAM" "$examples/pump.bin" "$examples"/*.lobj --declared="$examples/filed.csv"
expect_text out 'ringlog,2.0,identified,1,35,undeclared,0x0060..0x0083'

# One library is asked about.
expect_exit 0 "$PROGRAM" "$examples/pump.bin" "$examples"/*.lobj --only zpack
expect_text out 'for 3 releases of zpack.'
expect_exit 2 "$PROGRAM" "$examples/pump.bin" "$examples"/*.lobj --only Zpack
expect_text err 'no candidate has the library "Zpack"'

# The image is forgotten.
expect_exit 2 "$PROGRAM" "$examples"/*.lobj
expect_text err 'ringlog-2.0.lobj is a candidate, but the image comes first'

# The image is empty, and nothing is declared.
: > empty.bin
echo library,release > nothing.csv
expect_exit 2 "$PROGRAM" empty.bin "$examples"/*.lobj --declared nothing.csv
expect_text err 'the image empty.bin is empty'

# The operands are the wrong way around.
expect_exit 2 "$PROGRAM" "$examples/ringlog-3.0.lobj" "$examples/pump.bin"
expect_text err 'ringlog-3.0.lobj is a candidate, but the image comes first'

# The image is given as a candidate too.
expect_exit 2 "$PROGRAM" "$examples/pump.bin" "$examples/pump.bin"
expect_text err 'pump.bin:1: '

expect_exit 0 "$PROGRAM" --help
expect_text out usage
