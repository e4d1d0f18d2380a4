#!/bin/sh
# Checks the exact answers of the built program, $PROGRAM, for links, doubts and waiting programs.
# It runs in an empty folder, and each case carries on from the last.
set -eu

# Expects this exit code of a command. What it prints has to match the standard input.
answers() {
  wanted=$1 code=0
  shift
  "$PROGRAM" "$@" > ../out 2> ../errors < /dev/null || code=$?
  diff - ../out
  [ $code = "$wanted" ] || { echo "exit $code from $*: $(cat ../errors)"; exit 1; }
}

# The same, for holding a drawing while a shell command runs.
holding() { answers "$1" edit --as ann "$2" sh -c "slips=\$PROGRAM; $3"; }

drawing() {
  file=$1
  printf '999\n%s\n' "$2" > "$file"
  shift 2
  for path; do printf '0\nBLOCK\n1\n%s\n' "$path" >> "$file"; done
  printf '0\nEOF\n' >> "$file"
}

mkdir -p project/plans
cd project
for name in grid site desk; do drawing $name.dxf $name; done
drawing plans/L1.dxf L1 ../grid.dxf '..\site.dxf'
drawing index.dxf index plans/L1.dxf
drawing cover.dxf cover lost.dxf /library/north.dxf
drawing .held-99.cover.dxf stray
drawing a.dxf one
drawing b.dxf two
printf AC1032 > survey.dwg
answers 0 init < /dev/null

echo "A swap keeps each path's kind of slash."
answers 0 swap grid.dxf site.dxf <<'END'
swapped grid.dxf and site.dxf
applied slip 1 to plans/L1.dxf
  ../grid.dxf -> ../site.dxf
  ..\site.dxf -> ..\grid.dxf
not checked: the references inside 1 DWG file
END

echo "Status shows a broken reference and a stray, but not an absolute path."
answers 0 status <<'END'
no reference awaits anyone
broken: cover.dxf refers to lost.dxf, which isn't there
stray: .held-99.cover.dxf is a working copy that no hold accounts for
END

echo "Each slip shows its own step, and a failing editor's slips are applied."
holding 7 index.dxf '$slips mv plans floors > /dev/null; $slips mv floors/L1.dxf floors/L2.dxf > /dev/null
  cat index.dxf.slip-0002 index.dxf.slip-0003; $slips status | grep ^kept; exit 7' <<'END'
Slip 2 for index.dxf: moved plans to floors
  plans/L1.dxf -> floors/L1.dxf
Slip 3 for index.dxf: moved floors/L1.dxf to floors/L2.dxf
  floors/L1.dxf -> floors/L2.dxf
kept: the old name plans
applied slips 2 to 3 to index.dxf
  plans/L1.dxf -> floors/L2.dxf
END

echo "A reference that's added after a swap is doubted."
holding 3 desk.dxf '$slips swap grid.dxf site.dxf > /dev/null
  printf "0\nBLOCK\n1\ngrid.dxf\n0\nEOF\n" > "$0"' <<'END'
applied slip 4 to desk.dxf
END
grep -q "It now reaches grid.dxf, but check that it didn't mean site.dxf" ../errors

echo "Half a save is set aside."
holding 3 index.dxf '$slips mv floors/L2.dxf floors/L3.dxf > /dev/null; printf "0\nBLOCK\n" > "$0"' <<'END'
applied slip 5 to index.dxf
  floors/L2.dxf -> floors/L3.dxf
END
grep -q held-3.index.dxf.unmerged ../errors

echo "A move can't break a free drawing's visible link, or a held drawing's hidden one."
holding 0 desk.dxf 'ln -s floors latest; ln -s floors .rev
  printf "0\nBLOCK\n1\nlatest/L3.dxf\n0\nEOF\n" > free.dxf
  $slips mv floors/L3.dxf L3.dxf 2>&1; echo exit $?
  rm free.dxf; printf "0\nBLOCK\n1\n.rev/L3.dxf\n0\nEOF\n" > "$0"
  $slips mv floors/L3.dxf L3.dxf 2>&1; echo exit $?' <<'END'
slips: free.dxf reaches latest/L3.dxf through a symbolic link, which this would break
exit 1
slips: desk.dxf reaches .rev/L3.dxf through a symbolic link, which this would break
exit 1
END

echo "A waiting program's name is kept past the holder's exit, until it unlocks."
cat > ../until <<'END'
#!/bin/sh
for _ in $(seq 600); do "$@" && exit; sleep 0.05; done
exit 1
END
chmod +x ../until
holding 0 desk.dxf '$slips edit --as bob a.dxf sh -c "touch .ready; ../until test -e .go" & bob=$!
  ../until test -e .ready
  flock a.dxf sh -c "touch .locked; ../until test -e .done" &
  ../until grep -q -- "-> FLOCK .*:$(stat -c %i a.dxf) " /proc/locks
  $slips mv a.dxf c.dxf > /dev/null; touch .go; wait $bob; ../until test -e .locked
  $slips mv b.dxf a.dxf 2>&1; echo exit $?; touch .done; wait
  $slips mv b.dxf a.dxf > /dev/null; echo exit $?; sed -sn 2p a.dxf c.dxf' <<'END'
applied slip 6 to c.dxf
slips: the program that has locked c.dxf may save over whatever is named a.dxf
exit 1
exit 0
two
one
applied slips 6 to 7 to desk.dxf
END
