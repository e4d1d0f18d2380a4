#!/bin/sh
# Renames from lists with the built program, $PROGRAM. It runs in an empty folder.
set -eu

fail() { echo "$*"; exit 1; }
slips() { "$PROGRAM" "$@"; }
list() { printf '%s\t%s\n' "$@" | slips rename -; }

# The command has to succeed, and print what's on this function's standard input.
prints() {
  "$@" > ../out < /dev/null
  diff - ../out
}

# Runs a script as the editor of index.dxf.
held() { slips edit --as ann index.dxf sh -c "$1"; }

mkdir -p project/base project/sheets
cd project
slips init
printf '0\nEOF\n' | tee base/grid.dxf > sheets/A2.dxf
printf '0\nBLOCK\n1\nsheets/A%s.dxf\n' 1 2 3 > index.dxf
printf '0\nEOF\n' >> index.dxf
printf '0\nBLOCK\n1\n../base/grid.dxf\n0\nEOF\n' > sheets/A1.dxf
printf '0\nBLOCK\n1\nA2.dxf\n0\nEOF\n' > sheets/A3.dxf

echo "A list from a spreadsheet is previewed, and then made."
printf '\357\273\277sheets/A2.dxf\tsheets/A3.dxf\r\n\r\n' > shift.txt
printf 'sheets/A1.dxf\tsheets/A1.dxf\r\nsheets/A3.dxf\tsheets/A4.dxf\r\n' >> shift.txt
prints slips rename --preview shift.txt <<END
would move sheets/A2.dxf to sheets/A3.dxf
would move sheets/A3.dxf to sheets/A4.dxf
would correct index.dxf
  sheets/A2.dxf -> sheets/A3.dxf
  sheets/A3.dxf -> sheets/A4.dxf
would correct sheets/A4.dxf
  A2.dxf -> A3.dxf
END
code=0
printf 'sheets/A1.dxf\tsheets/B1.dxf\n\nsheets/A2.dxf\tsheets/A3.dxf\n' |
  slips rename - > ../out 2>&1 || code=$?
[ $code = 1 ] || fail "the exit code was $code"
echo "slips: line 3: sheets/A3.dxf already exists" | diff - ../out
prints slips rename shift.txt <<END
moved sheets/A2.dxf to sheets/A3.dxf
moved sheets/A3.dxf to sheets/A4.dxf
applied slip 1 to index.dxf
  sheets/A2.dxf -> sheets/A3.dxf
  sheets/A3.dxf -> sheets/A4.dxf
applied slip 1 to sheets/A4.dxf
  A2.dxf -> A3.dxf
END

echo "A cycle is made inside a folder that's renamed."
prints list sheets/A1.dxf issue/A3.dxf sheets issue sheets/A3.dxf issue/A4.dxf \
  sheets/A4.dxf issue/A1.dxf <<END
moved sheets/A1.dxf to issue/A3.dxf
moved sheets to issue
moved sheets/A3.dxf to issue/A4.dxf
moved sheets/A4.dxf to issue/A1.dxf
applied slip 2 to index.dxf
  sheets/A1.dxf -> issue/A3.dxf
  sheets/A3.dxf -> issue/A4.dxf
  sheets/A4.dxf -> issue/A1.dxf
applied slip 2 to issue/A1.dxf
  A3.dxf -> A4.dxf
END

echo "A held drawing gets one slip."
prints held '
  printf "issue/A3.dxf\tissue/A4.dxf\nissue/A4.dxf\tissue/A5.dxf\n" |
    "$PROGRAM" rename - | sed "s/ (pid.*//"
  ls | grep slip-
  "$PROGRAM" status | grep ^kept' <<END
moved issue/A3.dxf to issue/A4.dxf
moved issue/A4.dxf to issue/A5.dxf
applied slip 3 to issue/A1.dxf
  A4.dxf -> A5.dxf
left slip 3 for index.dxf, held by ann
index.dxf.slip-0003
kept: the old name issue/A3.dxf
applied slip 3 to index.dxf
  issue/A3.dxf -> issue/A4.dxf
  issue/A4.dxf -> issue/A5.dxf
END

echo "A plain lock's name isn't given away, and is kept in its folder's new place."
prints held '
  exec 9< issue/A4.dxf
  flock 9
  printf "issue/A4.dxf\tissue/A6.dxf\nissue/A5.dxf\tissue/A4.dxf\n" | "$PROGRAM" rename - 2> /dev/null
  echo exit $?
  printf "issue\tfinal\nissue/A4.dxf\tfinal/A6.dxf\n" | "$PROGRAM" rename - > /dev/null
  if (echo work > final/A4.dxf) 2> /dev/null; then echo saved; else echo not saved; fi' <<END
exit 1
not saved
applied slip 4 to index.dxf
  issue/A4.dxf -> final/A6.dxf
  issue/A5.dxf -> final/A5.dxf
  issue/A1.dxf -> final/A1.dxf
END

echo "Slips that have become free are applied first."
prints list final issue final/A6.dxf issue/A4.dxf <<END
applied slip 4 to final/A6.dxf
moved final to issue
moved final/A6.dxf to issue/A4.dxf
applied slip 5 to index.dxf
  final/A6.dxf -> issue/A4.dxf
  final/A5.dxf -> issue/A5.dxf
  final/A1.dxf -> issue/A1.dxf
END

echo "A list that's slow to arrive, through a pipe outside the project, holds nobody up."
mkfifo ../pipe
slips rename ../pipe > ../out &
exec 3> ../pipe
timeout 30 "$PROGRAM" status > /dev/null
printf 'base\tcommon\n' >&3
exec 3>&-
wait $!
grep -qx 'moved base to common' ../out
