#!/bin/sh
# Runs the built program, $PROGRAM, on real files. It starts in an empty folder.
set -eu

printf 'version 1\n1 waist length cm\n2 sleeve adjustment cm\n' > v1
printf 'version 2\n1 waist length cm\n2 sleeve adjustment cm\n3 notes text\n' > v2
mkdir clients

"$PROGRAM" save v2 clients/ada waist=80 notes='prefers cuffs'
"$PROGRAM" edit --clear waist v1 clients/ada sleeve=0
"$PROGRAM" show v2 clients/ada > out
diff - out <<'END'
Saved under version 1, shown under version 2
waist   not taken
sleeve  0 cm (checked, no change)
notes   "prefers cuffs"
END

# A command that finishes leaves no hidden files behind.
test "$(ls -A clients)" = ada

# Nor does one whose record was left out, though ./ still reaches a record with such a name.
cd clients
"$PROGRAM" save ../v1 ./waist=80 waist=71
"$PROGRAM" edit ../v1 ./waist=80 sleeve=0
for slip in 'save ../v1 waist=81' 'edit ../v1 waist=80'; do
  code=0
  "$PROGRAM" $slip sleeve=1 || code=$?
  test "$code" = 2
done
"$PROGRAM" show ../v1 waist=80 | grep -qx 'sleeve  0 cm (checked, no change)'
test "$(ls -A | tr '\n' ' ')" = 'ada waist=80 '
