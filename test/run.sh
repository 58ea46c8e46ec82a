#!/bin/sh
# Tests the messages and exit codes of the built program, $PROGRAM. It runs in an empty folder.
set -eu

expect() {
  expected_code=$1 text=$2
  shift 2
  code=0
  "$PROGRAM" "$@" > printed 2>&1 || code=$?
  if [ "$code" != "$expected_code" ] || ! grep -qF -- "$text" printed; then
    echo "$*: expected exit code $expected_code and '$text', but got $code: $(cat printed)"
    exit 1
  fi
}

# This is 3 by 1, and its first pixel is transparent.
mkdir icons
base64 -d > icons/a.png <<END
iVBORw0KGgoAAAANSUhEUgAAAAMAAAABAgMAAABmjvwnAAAACVBMVEX/////AAAAAP+3l+0c
AAAAAnRSTlMAgJsrThgAAAAKSURBVHjaY5AAAAAaABmAAI67AAAAAElFTkSuQmCC
END

expect 0 usage --help
expect 2 'no such file or folder' missing out
expect 1 'a.png is 2 by 1 when trimmed' icons out --width 3
test ! -e out

# Icon themes often give one picture several names by links.
ln -s a.png icons/link.png
expect 0 'Packed 2 icons as 1 picture on 1 sheet.' icons build/out
test -f build/out/coordinates.json

# Folders and links to them are skipped, whatever they're called.
mkdir icons/menu icons/folder.png
cp icons/a.png icons/menu/b.png
ln -s menu icons/again
ln -s menu icons/again.png
expect 0 'Packed 3 icons' icons build/out

# The same icons give the same files, whatever was there before.
expect 0 'Packed 3 icons' icons build/fresh
diff -r build/out build/fresh

# Only files are removed. A folder or a link isn't an old sheet, whatever it's called.
mine=0123456789abcdef.png
mkdir -p kept/sheet-1-$mine kept/sheet-2-$mine/work
ln -s coordinates.json kept/sheet-3-$mine
touch kept/sheet-4-$mine
expect 0 'Packed 3 icons' icons kept
test -d kept/sheet-1-$mine
test -d kept/sheet-2-$mine/work
test -L kept/sheet-3-$mine
test ! -e kept/sheet-4-$mine

# An icon that can't be read isn't left out quietly, and the last run's files stay.
cp icons/a.png outside.png
ln -s ../outside.png icons/bad.png
expect 2 'access is denied' icons build/out
ln -sf nothing.png icons/bad.png
expect 2 'no such file or folder' icons build/out
diff -r build/out build/fresh

# JSON can't hold a name that isn't UTF-8, such as this one in Latin-1.
mkdir latin
cp icons/a.png "latin/$(printf 'caf\351').png"
expect 2 "its name isn't UTF-8" latin build/out
diff -r build/out build/fresh

# A link doesn't hide that OUT is in ICONS.
ln -s icons alias
expect 2 "OUT can't be in ICONS" icons alias/out
