#!/bin/sh
# Renames what 3,000 drawings refer to, and copies one of them that has 40 MB. Then it renames them
# all from a list, and gives a holder 100 slips.
set -eu

mkdir base
"$PROGRAM" init
printf '0\nEOF\n' > base/grid.dxf
for folder in $(seq 30); do
  mkdir "floor$folder"
  for sheet in $(seq 100); do
    printf '0\nBLOCK\n1\n../base/grid.dxf\n0\nEOF\n' > "floor$folder/$sheet.dxf"
  done
done
awk 'BEGIN { for (i = 0; i < 3000000; i++) print "0\nLINE\n10\n1.5"; print "0\nBLOCK\n1\nbase/grid.dxf\n0\nEOF" }' > site.dxf

"$PROGRAM" mv base common > .out
[ "$(cat floor*/*.dxf site.dxf | grep -c 'common/grid.dxf$')" = 3001 ]
[ "$("$PROGRAM" status)" = "no reference awaits anyone" ]

"$PROGRAM" cp site.dxf common/site.dxf > .out
sed 's|^common/grid.dxf$|grid.dxf|' site.dxf | cmp - common/site.dxf
rm common/site.dxf

# Every sheet takes the next one's name, and the last goes to the next floor.
for folder in $(seq 30); do
  for sheet in $(seq 99); do echo "floor$folder/$sheet.dxf	floor$folder/$((sheet + 1)).dxf"; done
  echo "floor$folder/100.dxf	floor$((folder % 30 + 1))/1.dxf"
done > .list
printf 'common/grid.dxf\tcommon/axes.dxf\n' >> .list
first=$(stat -c %i site.dxf)
"$PROGRAM" rename --preview .list > .out
[ "$(grep -c '^would correct' .out)" = 3001 ] && [ "$(stat -c %i site.dxf)" = "$first" ] || exit 1
"$PROGRAM" edit site.dxf sh -c '"$PROGRAM" rename .list' > .out
[ "$(grep -c '^applied slip 2 ' .out)" = 3001 ]
[ "$(cat floor*/*.dxf site.dxf | grep -c 'common/axes.dxf$')" = 3001 ]
[ "$("$PROGRAM" status)" = "no reference awaits anyone" ]

rm -r floor* site.dxf
printf '0\nBLOCK\n1\ncommon/0.dxf\n0\nEOF\n' > plan.dxf
mv common/axes.dxf common/0.dxf
"$PROGRAM" edit plan.dxf sh -ec 'for n in $(seq 100); do "$PROGRAM" mv common/$((n - 1)).dxf common/$n.dxf; done' > .out
grep -qx 'applied slips 3 to 102 to plan.dxf' .out
grep -qx common/100.dxf plan.dxf
