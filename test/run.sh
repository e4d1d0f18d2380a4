#!/bin/sh
# Tries the built program, $PROGRAM, with real locks, signals and editors. It runs in an empty folder.
set -eu
here=$PWD
trap 'touch "$here/go"; wait' EXIT

fail() { echo "$*"; exit 1; }
slips() { "$PROGRAM" "$@"; }
expect_line() { grep -qxF -- "$2" "$1" || fail "expected '$2' in $1, but got: $(cat "$1")"; }
refused() { if "$@" 2> /dev/null; then fail "this should have failed: $*"; fi; }

exits() {
  wanted=$1 code=0
  shift
  "$@" > "$here/out" 2> "$here/err" || code=$?
  [ $code = "$wanted" ] || fail "exit $code from $*: $(cat "$here/err")"
}

wait_until() {
  for _ in $(seq 600); do
    if "$@"; then return; fi
    sleep 0.05
  done
  fail "timed out: $*"
}

# Starts afresh, in a project where plans/a.dxf refers to grid.dxf.
new_project() {
  cd "$here"
  rm -rf project ready go
  mkdir -p project/plans
  cd project
  slips init
  printf '999\ngrid\n0\nEOF\n' > grid.dxf
  printf '999\nfirst\n0\nBLOCK\n1\n../grid.dxf\n0\nEOF\n' > plans/a.dxf
}

# An editor that reads its file, waits for the file `go`, and then saves what it read, with a change.
cat > editor <<END
#!/bin/sh
text=\$(cat "\$1")
touch "$here/ready"
for _ in \$(seq 600); do [ -e "$here/go" ] && break; sleep 0.05; done
printf '%s\n' "\$text" | sed s/first/edited/ > "\$1"
END
chmod +x editor

hold() {
  "$PROGRAM" edit --as ann plans/a.dxf "$@" > "$here/held" 2>&1 &
  holder=$!
  wait_until test -e "$here/ready"
}

echo "A holder saves after its folder and its drawing have been renamed."
new_project
chmod 640 plans/a.dxf
hold ../editor
refused flock -n plans/a.dxf true
slips mv grid.dxf axes.dxf
slips mv plans floors
slips mv floors/a.dxf "$PWD/ground floor.dxf"
slips status > ../status
expect_line ../status "ground floor.dxf: slips 1 to 3, held by ann (pid $holder)"
expect_line ../status "  ../grid.dxf -> axes.dxf"
expect_line "ground floor.dxf.slip-0001" "  ../grid.dxf -> ../axes.dxf"
refused sh -c 'echo new > grid.dxf'
echo new > ../new.dxf
refused mv -T ../new.dxf grid.dxf
touch ../go
wait $holder
expect_line "ground floor.dxf" edited
expect_line "ground floor.dxf" axes.dxf
[ "$(stat -c %a "ground floor.dxf")" = 640 ] || fail "the mode was lost"
[ "$(ls -A . floors | wc -l)" = 7 ] || fail "something was left behind: $(ls -A . floors)"

echo "SIGTERM ends the editor, and the slips are still applied."
new_project
hold ../editor
slips mv grid.dxf axes.dxf
kill $holder
code=0
wait $holder || code=$?
[ $code = 143 ] || fail "the exit code was $code"
expect_line plans/a.dxf ../axes.dxf

echo "An editor that goes into the background keeps the hold."
new_project
hold sh -c "'$here/editor' \"\$0\" &"
wait_until grep -q waiting ../held
slips mv grid.dxf axes.dxf
expect_line plans/a.dxf ../grid.dxf
touch ../go
wait $holder
expect_line plans/a.dxf edited
expect_line plans/a.dxf ../axes.dxf

echo "An editor that outlives a killed holder keeps the hold, and apply takes in its work."
new_project
hold sh -c "trap '' HUP; exec '$here/editor' \"\$0\""
kill -KILL $holder
wait $holder || true
slips mv grid.dxf axes.dxf
expect_line plans/a.dxf ../grid.dxf
touch ../go
wait_until sh -c "'$PROGRAM' apply; grep -q edited plans/a.dxf"
expect_line plans/a.dxf ../axes.dxf

echo "An editor that can't be started leaves the drawing free."
new_project
refused slips edit plans/a.dxf ./no-such-editor
slips status | grep -qx "no reference awaits anyone"

echo "Another program's flock is respected."
flock plans/a.dxf ../editor plans/a.dxf &
locker=$!
wait_until test -e ../ready
slips mv grid.dxf axes.dxf
slips status | grep -qE "^plans/a.dxf: slip 1, held by (flock \(pid $locker\)|another program)$"
refused slips edit plans/a.dxf true
touch ../go
wait $locker
slips apply
expect_line plans/a.dxf edited
expect_line plans/a.dxf ../axes.dxf

echo "A save under the old name of a drawing with a plain lock fails."
new_project
exec 9< plans/a.dxf
flock 9
slips mv plans/a.dxf plans/b.dxf
refused sh -c 'cat plans/b.dxf > plans/a.dxf'
slips status | grep -qx "kept: the old name plans/a.dxf"
exec 9<&-
[ "$(slips apply)" = "applied slip 1 to plans/b.dxf" ] || fail "the slip wasn't applied"
[ "$(slips status)" = "no reference awaits anyone" ] || fail "the name is still kept"

echo "A program that was waiting for a holder's lock then has the drawing."
new_project
hold sh -c "touch '$here/ready'; exec sleep 30"
flock plans/a.dxf ../editor plans/a.dxf &
locker=$!
wait_until grep -q -- "-> FLOCK .*:$(stat -c %i plans/a.dxf) " /proc/locks
slips mv grid.dxf axes.dxf
rm ../ready
kill $holder
wait $holder || [ $? = 143 ]
wait_until test -e ../ready
slips mv axes.dxf lines.dxf
touch ../go
wait $locker
slips apply
expect_line plans/a.dxf edited
expect_line plans/a.dxf ../lines.dxf

echo "Its name for the drawing goes to no other, from when it waits until it lets go."
new_project
hold sh -c "touch '$here/ready'; exec sleep 30"
flock plans/a.dxf ../editor plans/b.dxf &
locker=$!
wait_until grep -q -- "-> FLOCK .*:$(stat -c %i plans/a.dxf) " /proc/locks
exits 1 slips swap plans/a.dxf grid.dxf
slips mv plans/a.dxf plans/b.dxf
exits 1 slips mv grid.dxf plans/a.dxf
rm ../ready
kill $holder
wait $holder || [ $? = 143 ]
wait_until test -e ../ready
exits 1 slips mv grid.dxf plans/a.dxf
grep -q "may save over" ../err
refused sh -c 'echo new > plans/a.dxf'
touch ../go
wait $locker
slips mv grid.dxf plans/a.dxf

echo "A drawing that's open for writing is left alone too."
new_project
exec 3>> plans/a.dxf
slips mv grid.dxf axes.dxf 3>&-
expect_line plans/a.dxf ../grid.dxf
exec 3>&-
slips apply
expect_line plans/a.dxf ../axes.dxf

echo "So is one that was opened for writing during a hold, and neither's work is lost."
new_project
hold ../editor
exec 3<> plans/a.dxf
touch ../go
wait $holder || [ $? = 3 ]
printf '999\nthird' >&3
exec 3>&-
expect_line plans/a.dxf third
slips apply || [ $? = 3 ]
expect_line plans/held-1.a.dxf.unmerged edited

echo "Holders come and go while names are swapped."
new_project
printf '999\nother\n0\nEOF\n' > other.dxf
jobs=
for name in b c d; do
  cp plans/a.dxf plans/$name.dxf
  (for _ in $(seq 30); do slips edit plans/$name.dxf sed -i '2s/$/+/' > /dev/null; done) &
  jobs="$jobs $!"
done
for _ in $(seq 41); do slips swap grid.dxf other.dxf > /dev/null; done
for job in $jobs; do wait $job; done
expect_line other.dxf grid
for name in b c d; do
  expect_line plans/$name.dxf ../other.dxf
  expect_line plans/$name.dxf "first$(printf '+%.0s' $(seq 30))"
done
slips status | grep -qx "no reference awaits anyone"

echo "A killed holder's folder is told from a backup that's put in its place, or a copied project."
new_project
slips edit --as ann plans/a.dxf sh -c 'sed -i s/first/edited/ "$0"; kill -KILL $PPID' || true
wait_until sh -c "'$PROGRAM' status | grep -q 'left by ann'"
rm -rf ../copy
cp -a . ../copy
sleep 0.05
rm -r plans
cp -a ../copy/plans plans
for top in . ../copy; do
  exits 3 slips -C $top apply
  expect_line $top/plans/a.dxf first
  expect_line $top/plans/.held-1.a.dxf edited
  expect_line $top/plans/held-1.a.dxf.unmerged edited
done
