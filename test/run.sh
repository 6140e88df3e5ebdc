#!/bin/sh
# Tests the output and exit codes of the built program, $PROGRAM. It runs in an empty folder.
set -eu
example=$(dirname "$0")/../example

# Runs a command, saves what it prints in the files out and err, and checks its exit code.
expect_exit() {
  expected_code=$1
  shift
  code=0
  "$@" > out 2> err || code=$?
  if [ "$code" != "$expected_code" ]; then
    echo "$*: expected exit code $expected_code, but got $code: $(cat err)"
    exit 1
  fi
}

expect_text() {
  grep -qF -- "$2" "$1" || { echo "expected '$2' in $1, but got: $(cat "$1")"; exit 1; }
}

cp "$example/casa.drawing" "$example/client.standard" .
expect_exit 1 "$PROGRAM" casa.drawing --standard client.standard --out new.drawing
diff "$example/casa.report" out
diff "$example/casa-client.drawing" new.drawing

# README.md says that these two changes leave nothing to review.
sed '8s/->/kind!=text ->/' client.standard > mended.standard
echo 'rule layer=RASCUNHO -> A-ANNO' >> mended.standard
expect_exit 0 "$PROGRAM" casa.drawing --standard mended.standard --out new.drawing

# A link is another name for the input.
ln -s casa.drawing link
expect_exit 2 "$PROGRAM" casa.drawing --standard client.standard --out link
expect_text err 'would overwrite'
diff "$example/casa.drawing" casa.drawing

expect_exit 2 "$PROGRAM" missing --standard client.standard --out new.drawing
expect_text err 'no such file or folder'

expect_exit 0 "$PROGRAM" --help
expect_text out usage
