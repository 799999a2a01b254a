#!/bin/sh
# Tries the built game on a real disk, with what other players might leave in its folder.
set -eu

fail() { echo "$1"; exit 1; }
refuses() { code=0; "$PROGRAM" "$@" 2> err || code=$?; [ "$code" = 4 ] || fail "$*: exit $code"; }

# A private umask doesn't shut the other players out.
mkdir -m 770 lane
(umask 077; "$PROGRAM" -f lane new; "$PROGRAM" -f lane join ann) > out
[ "$(stat -c %a lane/season lane/.lock | tr '\n' ' ')" = "644 666 " ] || fail "wrong modes"

# Only a folder that others can't write to gets advice on sharing it.
if grep -q 'write permission' out; then fail "advice on a folder that's shared"; fi
mkdir -m 755 private
"$PROGRAM" -f private new | grep -q 'write permission'

mkdir -m 1777 sticky
refuses -f sticky new
grep -q sticky err
chmod 1777 private
refuses -f private join ann
grep -q sticky err

# A planted link doesn't lead to a player's own files.
echo mine > diary
chmod 600 diary
ln -s ../diary lane/.season.draft
"$PROGRAM" -f lane join bob > out
ln -f diary lane/.season.draft
ln -f diary lane/.lock
"$PROGRAM" -f lane join cat > out
ln -sf ../diary lane/.lock
refuses -f lane join dan
[ "$(cat diary) $(stat -c %a diary)" = "mine 600" ] || fail "the diary was changed"

# Nor is a file that's been moved to the lock's name opened up to the other players. It takes a
# change to show that, since a look doesn't touch the lock.
rm lane/.lock
mv diary lane/.lock
"$PROGRAM" -f lane join dan > out
[ "$(cat lane/.lock) $(stat -c %a lane/.lock)" = "mine 600" ] || fail "the diary was opened up"

# Abandoned drafts don't pile up.
[ "$(LC_ALL=C ls -A lane | tr '\n' ' ')" = ".lock season " ] || fail "a draft was left"

# The lock comes back if someone tidies it away.
rm lane/.lock
"$PROGRAM" -f lane | grep -q cat
"$PROGRAM" -f lane join eve > out
[ "$(stat -c %a lane/.lock)" = 666 ] || fail "the lock didn't come back"

# Nobody else is blamed for a folder that has been removed.
mkdir gone
(
  cd gone
  "$PROGRAM" new > ../out
  rm -r ../gone
  for folder in . plot; do
    code=0
    err=$("$PROGRAM" -f $folder new 2>&1) || code=$?
    [ "$code $err" = "4 fence: the folder is missing" ] || fail "$folder: exit $code: $err"
  done
)
