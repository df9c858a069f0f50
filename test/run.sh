#!/bin/sh
# Tests the output and exit codes of the built program, $PROGRAM. It runs in an empty folder.
set -eu

# Runs a command, saves what it prints in the files out and err, and checks its exit code.
expect_exit() {
  expected_code=$1
  shift
  code=0
  "$@" > out 2> err || code=$?
  if [ "$code" != "$expected_code" ]; then
    echo "$*: expected exit code $expected_code, but got $code: $(cat err)"
    exit 1
  fi
}

expect_text() {
  grep -qF -- "$2" "$1" || { echo "expected '$2' in $1, but got: $(cat "$1")"; exit 1; }
}

expect_exit 0 "$PROGRAM" add NaOH --standard KHP --equivalent-mass 204.2212
expect_exit 0 "$PROGRAM" weigh NaOH 510553 25000
expect_exit 1 "$PROGRAM" weigh NaOH 0 25000
expect_text err 'the mass has to be more than zero'
expect_exit 0 "$PROGRAM" audit NaOH
expect_text out '510553 µg, 25000 µL, 0.10000000 mol/L'

expect_exit 0 "$PROGRAM" --help
expect_text out usage

# Forty analysts log an assay at once, and each gets an entry of their own.
expect_exit 0 "$PROGRAM" weigh NaOH 510553 25000
expect_exit 0 "$PROGRAM" weigh NaOH 510553 25000
expect_exit 0 "$PROGRAM" standardize NaOH
for sample in $(seq 40); do "$PROGRAM" assay NaOH "together-$sample" 1000 >> together & done
wait
[ "$(cut -d ' ' -f 1 together | sort -u | wc -l)" = 40 ] || { cat together; exit 1; }

# Runs are killed at various points. Whatever one of them printed is in the journal afterward.
for sample in $(seq 100); do
  timeout -s KILL "0.00$((sample % 9 + 1))" "$PROGRAM" assay NaOH "killed-$sample" 1000 >> killed || :
done 2> err
expect_exit 0 "$PROGRAM" assay NaOH afterward 1000
expect_exit 0 "$PROGRAM" audit NaOH
cat together killed | while IFS= read -r line; do expect_text out "$line"; done

# A limit on file size stands in for a full disk. The two failed writes empty the spare file.
expect_exit 0 "$PROGRAM" --journal full add NaOH --standard KHP --equivalent-mass 204.2212
(
  trap '' XFSZ
  ulimit -f 0
  for _ in 1 2; do "$PROGRAM" --journal full weigh NaOH 510553 25000 2> /dev/null || :; done
)
[ ! -s full/records.1 ] || { echo 'expected the spare file to be empty'; exit 1; }
rm full/records.0
expect_exit 3 "$PROGRAM" --journal full list
expect_text err damaged
expect_exit 3 "$PROGRAM" --journal full add NaOH --standard KHP --equivalent-mass 204.2212
expect_text err damaged
