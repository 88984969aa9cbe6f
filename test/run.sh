#!/bin/sh
# Runs the built program, $PROGRAM, on real files. It starts in an empty folder.
set -eu

printf 'version 1\n1 waist length cm\n2 sleeve adjustment cm\n' > v1
printf 'version 2\n1 waist length cm\n2 sleeve adjustment cm\n3 notes text\n' > v2
mkdir clients

"$PROGRAM" save v2 clients/ada waist=80 notes='prefers cuffs'
"$PROGRAM" edit --clear waist v1 clients/ada sleeve=0
"$PROGRAM" show v2 clients/ada > out
diff - out <<'END'
Saved under version 1, shown under version 2
waist   not taken
sleeve  0 cm (checked, no change)
notes   "prefers cuffs"
END

# A command that finishes leaves no hidden files behind.
test "$(ls -A clients)" = ada

# Nor does one whose record was left out, though ./ still reaches a record with such a name.
cd clients
"$PROGRAM" save ../v1 ./waist=80 waist=71
"$PROGRAM" edit ../v1 ./waist=80 sleeve=0
for slip in 'save ../v1 waist=81' 'edit ../v1 waist=80'; do
  code=0
  "$PROGRAM" $slip sleeve=1 || code=$?
  test "$code" = 2
done
"$PROGRAM" show ../v1 waist=80 | grep -qx 'sleeve  0 cm (checked, no change)'
test "$(ls -A | tr '\n' ' ')" = 'ada waist=80 '

# A copy can go to another folder, and take the place of the last one there.
mkdir ../outbox
"$PROGRAM" copy waist=80 ../outbox/order=17
"$PROGRAM" copy --replace ada ../outbox/order=17
"$PROGRAM" show ../v2 ../outbox/order=17 | diff - ../out

# One that fails leaves nothing behind, and no link lets it strip the record of its history.
copy_fails() {
  code=0
  "$PROGRAM" copy "$2" "$3" || code=$?
  test "$code" = "$1"
}
cp ada ../backup
ln -s clients/ada ../link
copy_fails 1 waist=80 ../outbox/order=17
copy_fails 1 ada ../link
copy_fails 1 ../link ada
copy_fails 3 ../v1 ../outbox/ada
copy_fails 4 gone ../outbox/ada
copy_fails 4 ada ../outbox/gone/ada
copy_fails 4 ada ../outbox
cmp ada ../backup
test "$(ls -A ../outbox)" = order=17

# A new copy is private if the record is. Otherwise it follows the umask.
umask 002
chmod 644 ada
"$PROGRAM" copy ada ../outbox/public
chmod 640 ada
"$PROGRAM" copy ../link ../outbox/private
ls -l ../outbox/public | grep -q '^-rw-rw-r--'
ls -l ../outbox/private | grep -q '^-rw-------'
cmp ../outbox/public ../outbox/private

# A pipe is private, and can only be read once. So its copy, or its fault, comes from that one read.
cat ada | "$PROGRAM" copy /dev/stdin ../outbox/piped
ls -l ../outbox/piped | grep -q '^-rw-------'
cmp ../outbox/public ../outbox/piped
head -c 30 ada | copy_fails 3 /dev/stdin ../outbox/torn 2> ../told
grep -q '/dev/stdin is damaged: it has been cut short' ../told
