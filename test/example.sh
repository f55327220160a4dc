#!/bin/sh
# Runs the README's example, and then what only a real disk shows: modes, large files, links and
# pipes.
set -eu

cp -R "$(dirname "$0")/../example/." .
options="--packs packs --levels levels.csv --history history.csv --seasons seasons.json --limit 4kB"

expect_refusal() {
  message=$1
  shift
  code=0
  "$PROGRAM" "$@" $options > out 2> err || code=$?
  if [ "$code" != 1 ] || ! grep -qF -- "$message" err; then
    echo "expected exit code 1 and '$message', but got $code: $(cat err)"
    exit 1
  fi
}

chmod +x packs/base/config/prices.txt
"$PROGRAM" preview $options --today 2027-01-07 > preview
grep -q 'Download now, for all new or changed packs  *4,425 bytes' preview
approval=$(sed -n 's/^Approval code: //p' preview)

"$PROGRAM" stage $options --approve "$approval" --out staged
diff -r packs/music staged/packs/music
cmp packs/base/art/pumpkin.txt staged/packs/halloween.1/art/pumpkin.txt
cmp packs/winter/art/font.txt staged/packs/base/art/font.txt
test -x staged/packs/permanent.1/config/prices.txt

# The next release spares a pack, and can't be staged into the shipped folder through a link.
cp -R staged/packs next
echo drums > next/music/drums.txt
{ cat levels.csv; echo town,drums.txt; } > next.csv
(
  options="--shipped staged/packs --packs next --levels next.csv ${options#*levels.csv}"
  approval=$("$PROGRAM" preview $options --today 2027-01-07 | sed -n 's/^Approval code: //p')
  "$PROGRAM" stage $options --approve "$approval" --out release | grep -q 'download 6 bytes'
  diff -r staged/packs/music release/packs/music
  ln -s staged/packs/music live
  expect_refusal 'is inside the shipped packs' stage --approve "$approval" --out live/release
)

# The copy of a duplicate that stays keeps its own mode, whatever the dropped copy's was.
cp packs/music/theme.txt packs/winter/theme.txt
chmod +x packs/music/theme.txt
approval=$("$PROGRAM" preview $options --today 2027-01-07 | sed -n 's/^Approval code: //p')
"$PROGRAM" stage $options --approve "$approval" --out deduplicated
test ! -e deduplicated/packs/winter/theme.txt
test -x deduplicated/packs/music/theme.txt

# A file that takes many reads is counted, copied and approved to its last byte.
options="${options%4kB}100MB"
seq 3000000 > packs/music/album
"$PROGRAM" preview $options --today 2027-01-07 > preview
grep -q 'music .* 22,890,896 ' preview
approval=$(sed -n 's/^Approval code: //p' preview)
"$PROGRAM" stage $options --approve "$approval" --out large
cmp packs/music/album large/packs/music/album
{ seq 2999999; printf '3000000.'; } > packs/music/album
expect_refusal "that code isn't for this plan" stage --approve "$approval" --out edited

# Hidden links aren't counted. A hidden folder isn't read, or its pipe would be refused.
ln -s base packs/.alias
ln -s nowhere packs/.broken
mkdir packs/.git packs/base/.cache
mkfifo packs/.git/pipe
"$PROGRAM" preview $options > preview
grep -qx '  Hidden folders beside the packs, not staged: 1, such as \.git' preview

ln -s packs/base shortcut
expect_refusal 'is inside the current packs' stage --approve "$approval" --out shortcut/staged

ln -s ../../levels.csv packs/base/link
expect_refusal 'packs/base/link is a link or a special file' preview
rm packs/base/link
mkfifo packs/base/pipe
expect_refusal 'packs/base/pipe is a link or a special file' preview
