#!/bin/sh
# Tries the ways that work could go missing with the built program, $PROGRAM. It runs in an empty
# folder, and each case carries on from the last.
set -eu

slips() { "$PROGRAM" "$@"; }

# Holds a drawing while a shell command runs. What's printed has to match the standard input.
holding() {
  slips edit --as ann "$1" sh -c "slips=\$PROGRAM; $2" > ../out 2> ../errors < /dev/null
  diff - ../out
}

titled() { printf '999\n%s\n0\nEOF\n' "$1" > "$2"; }

mkdir project
cd project
mkdir start old issue sheets rev2
for name in desk old/A1 sheets/A2 rev2/door grid site option; do printf '0\nEOF\n' > $name.dxf; done
printf '0\nBLOCK\n1\ngrid.dxf\n0\nEOF\n' > roof.dxf
titled redrawn start/A1.dxf
titled stray start/.held-2.A1.dxf
titled one a.dxf
titled two b.dxf
titled before plan.dxf
slips init

echo "A stray working copy is left alone."
holding desk.dxf '$slips edit start/A1.dxf true; echo exit $?; $slips apply
  sed -sn 2p start/A1.dxf start/.held-2.A1.dxf' <<'END'
exit 0
redrawn
stray
END

echo "The folder that has a working copy is named."
holding old/A1.dxf '{ $slips -C .. mv old/A1.dxf issue/A1.dxf; echo exit $?; $slips -C .. status; } |
  sed "s/ (pid.*//"' <<'END'
moved old/A1.dxf to issue/A1.dxf
left slip 1 for issue/A1.dxf, held by ann
  working copy in old: keep that folder
exit 0
issue/A1.dxf: slip 1, held by ann
  working copy in old: keep that folder
applied slip 1 to issue/A1.dxf
END

echo "A swap is refused for as long as a program waits."
holding a.dxf 'flock a.dxf true &
  for _ in $(seq 600); do grep -q -- "-> FLOCK .*:$(stat -c %i a.dxf) " /proc/locks && break; sleep 0.05; done
  $slips swap a.dxf b.dxf > /dev/null; echo exit $?
  kill $!; wait
  $slips swap a.dxf b.dxf > /dev/null; echo exit $?; sed -n 2p a.dxf' <<'END'
exit 1
exit 0
two
applied slip 2 to b.dxf
END
grep -q "may save over" ../errors

echo "A reference that's added through a link stays."
holding sheets/A2.dxf '(cd ..; ln -s rev2 lib; $slips mv sheets issue/sheets > /dev/null)
  printf "0\nBLOCK\n1\n../../lib/door.dxf\n0\nEOF\n" > "$0"' <<'END'
applied slip 3 to issue/sheets/A2.dxf
END

echo "A save that gets past a placeholder is warned of."
holding desk.dxf 'exec 9< plan.dxf; flock 9; $slips mv plan.dxf level1.dxf > /dev/null
  mv -T plan.dxf plan.bak; printf "999\nwork\n0\nEOF\n" > plan.dxf; exec 9<&-
  $slips status > /dev/null; echo exit $?; $slips apply; echo exit $?
  sed -sn 2p plan.dxf level1.dxf' <<'END'
exit 3
applied slip 4 to level1.dxf
exit 3
work
before
applied slip 4 to desk.dxf
END
[ "$(grep -c "plan.dxf has appeared at an old name of level1.dxf" ../errors)" = 2 ]

echo "A new copy can't take a kept name."
holding roof.dxf '$slips mv grid.dxf axes.dxf > /dev/null; rm option.dxf; $slips cp site.dxf option.dxf
  $slips mv option.dxf grid.dxf > /dev/null; echo exit $?' <<'END'
copied site.dxf to option.dxf
exit 1
applied slip 5 to roof.dxf
  grid.dxf -> axes.dxf
END
grep -q "is kept from new drawings" ../errors

echo "A path through a file is refused like one through a missing folder."
code=0
slips cp site.dxf axes.dxf/x.dxf 2> ../errors || code=$?
[ $code = 1 ] && [ "$(cat ../errors)" = "slips: there's no folder axes.dxf" ]
