#!/bin/sh
# Copies drawings with the built program, $PROGRAM. It runs in an empty folder.
set -eu

fail() { echo "$*"; exit 1; }
slips() { "$PROGRAM" "$@"; }

# The command has to succeed, and print what's on this function's standard input.
prints() {
  "$@" > ../out < /dev/null
  diff - ../out
}

# `cp` has to exit with 1, and print nothing but a reason that has these words.
refuses() {
  code=0
  slips cp "$1" "$2" > ../out 2> ../reason || code=$?
  [ $code = 1 ] && [ ! -s ../out ] && grep -qF "$3" ../reason || fail "cp $1 $2: exit $code"
}

sheet() {
  printf '0\nBLOCK\n1\n%s\n0\nBLOCK\n1\n%s\n0\nIMAGEDEF\n1\n%s\n' "$@"
  printf '0\nBLOCK\n1\n/library/north.dxf\n0\nTEXT\n1\nA2.dxf\n0\nEOF\n'
}

mkdir -p project/base project/options/b project/sheets project/Küche
cd project
slips init
printf '0\nEOF\n' | tee base/grid.dxf Küche/oven.dxf > sheets/A2.dxf
printf png > base/logo.png
sheet ../base/grid.dxf ./A2.dxf '..\base\logo.png' > sheets/A1.dxf
printf '0\nBLOCK\n1\nsheets/A1.dxf\n0\nEOF\n' > index.dxf
printf '0\nSECTION\n2\nHEADER\n9\n$ACADVER\n1\nAC1018\n0\nENDSEC\n' > Küche/plan.dxf
printf '0\nBLOCK\n1\noven.dxf\n0\nEOF\n' >> Küche/plan.dxf

echo "A copy's paths are spelled for its own folder."
prints slips cp sheets/A1.dxf sheets/A3.dxf <<'END'
copied sheets/A1.dxf to sheets/A3.dxf
END
cmp sheets/A1.dxf sheets/A3.dxf
prints slips cp sheets/A1.dxf options/b/A1.dxf <<'END'
copied sheets/A1.dxf to options/b/A1.dxf
  ../base/grid.dxf -> ../../base/grid.dxf
  ./A2.dxf -> ../../sheets/A2.dxf
  ..\base\logo.png -> ..\..\base\logo.png
END
refuses sheets/A2.dxf options/b/A1.dxf "already exists"
prints slips cp Küche/plan.dxf kitchen.dxf <<'END'
copied Küche/plan.dxf to kitchen.dxf
  oven.dxf -> K\U+00FCche/oven.dxf
END

echo "It's then a drawing like any other, and has used no slip number."
prints slips mv base/grid.dxf base/axes.dxf <<'END'
moved base/grid.dxf to base/axes.dxf
applied slip 1 to options/b/A1.dxf
  ../../base/grid.dxf -> ../../base/axes.dxf
applied slip 1 to sheets/A1.dxf
  ../base/grid.dxf -> ../base/axes.dxf
applied slip 1 to sheets/A3.dxf
  ../base/grid.dxf -> ../base/axes.dxf
END
sheet ../../base/axes.dxf ../../sheets/A2.dxf '..\..\base\logo.png' | cmp - options/b/A1.dxf

echo "A held drawing is copied without its holder's work."
prints slips edit --as ann index.dxf sh -c '
  printf "999\nnew work\n0\nEOF\n" > "$0"
  "$PROGRAM" cp index.dxf sheets/index.dxf' <<'END'
copied index.dxf to sheets/index.dxf
  sheets/A1.dxf -> A1.dxf
END
printf '0\nBLOCK\n1\nA1.dxf\n0\nEOF\n' | cmp - sheets/index.dxf

echo "A refusal leaves nothing behind."
printf '0\nBLOCK\n' > torn.dxf
ln -s A2.dxf sheets/link.dxf
ln -s nowhere options/b/link.dxf
refuses none.dxf options/x.dxf "there's no none.dxf"
refuses sheets options/x.dxf "is a folder"
refuses base/logo.png options/x.png "only a drawing can be copied"
refuses torn.dxf options/x.dxf "it's incomplete"
refuses sheets/link.dxf options/x.dxf "isn't a file or a folder"
refuses sheets/A2.dxf options/x.dwg "the ending .dxf"
refuses sheets/A2.dxf options/.x.dxf "hidden files"
refuses sheets/A2.dxf options/c/x.dxf "there's no folder options/c"
refuses sheets/A2.dxf options/b/link.dxf "already exists"
rm torn.dxf
[ "$(ls -A options)" = b ] || fail "something was left behind: $(ls -A options)"

echo "The mode is the original's whatever the umask is, and a lock on it holds nothing up."
for mode in 664 444 2750; do
  chmod $mode sheets/A2.dxf
  (umask 077; flock sheets/A2.dxf timeout 30 "$PROGRAM" cp sheets/A2.dxf $mode.dxf > /dev/null)
  [ "$(stat -c %a $mode.dxf)" = $mode ] || fail "the mode $mode was lost"
done
