#!/bin/sh
# Runs the built program, $PROGRAM, on the example. It starts in an empty folder.
set -eu
project=$(dirname "$0")/..

share() { "$PROGRAM" --layout "$project/layouts/baplie.json" "$@"; }

share --line MSK "$project/examples/stowage.edi" > printed
grep -qF "O?'NEIL?'S TEA?: GREEN ?+ BLACK'" printed
grep -qF "CNT+7:18250:KGM'" printed
if grep -E 'PHARMA|VACCINES|MACHINE|CMAU|TGHU' printed; then exit 1; fi

# A share is a valid input, and filtering it again changes nothing.
cat printed | share --line MSK --out saved
cmp printed saved

# Input that stops early, or never starts, fails and leaves the last share alone.
for lines in 12 0; do
  code=0
  head -n "$lines" "$project/examples/stowage.edi" | share --line CMA --out saved || code=$?
  [ "$code" = 1 ]
  cmp printed saved
done

# --out can't replace the messages, which hold every other line's data.
refuses_to_overwrite() {
  code=0
  share --line MSK "$@" || code=$?
  cmp messages "$project/examples/stowage.edi"
  [ "$code" = 2 ]
}

cat "$project/examples/stowage.edi" > messages
ln messages hard-link
ln -s messages soft-link
for out in messages ./messages hard-link soft-link; do
  for input in messages hard-link soft-link; do
    refuses_to_overwrite --out "$out" "$input"
    refuses_to_overwrite --out "$out" < "$input"
    refuses_to_overwrite --out "$out" <> "$input"
    refuses_to_overwrite --out "$out" - < "$input"
    refuses_to_overwrite --out "$out" /dev/stdin < "$input"
    { read -r _advice; refuses_to_overwrite --out "$out"; } < "$input"
  done
done

# Another file on standard input is no reason to refuse, and a device holds no messages.
share --line MSK --out saved < messages
cmp printed saved
code=0
share --line MSK --out /dev/null < /dev/null || code=$?
[ "$code" = 1 ]  # It's refused only for being empty.

# A roster's input may be a pipe, and its files get the same permissions as --out.
distribute() {
  "$PROGRAM" --layout "$project/layouts/baplie.json" --roster "$project/examples/roster.json" "$@"
}

cat messages | distribute --into shares/ > report
printf 'maersk\t1\ncma-cgm\t1\n(nobody)\t1\n18\tno-owner\t0180186\tTGHU1111119\n' | cmp - report
sed 's/+LINES+/+MAEU+/' printed | cmp - shares/maersk.edi
[ "$(ls -l shares/maersk.edi | cut -c 1-10)" = "$(ls -l saved | cut -c 1-10)" ]

# Nothing that's already there is replaced or followed.
mkdir empty
ln -s nowhere dangling
for folder in shares empty dangling messages; do
  code=0
  distribute --into "$folder" messages > report || code=$?
  [ "$code" = 2 ]
  [ ! -s report ]
done
[ ! -e nowhere ]

# A refusal leaves nothing at all.
code=0
head -n 12 messages | distribute --into empty/shares || code=$?
[ "$code" = 1 ]
rmdir empty
