# Reviews
Bugs 1, 2, 3, 5, 6, 8, 9, 10 and 16 have since been fixed, and a move now names a working copy's folder. Bug 12 remains for drawings that nobody has.

## 2027-01-09, at 38eb84d
Everything was tried on the built tool, as root, with hand-written drawings. No second account, CAD program or power cut was tried.

These went right:
- About 1,900 random histories of 30 steps, with moves, swaps, lists, copies, holds, plain locks and real kills. Each reference was followed on the disk to the drawing that it meant.
- `cp` to odd, long, hidden, taken and linked names, with a file size limit, and with an owner, an ACL and a folder's default ACL.
- Commands while another program makes and removes files, or keeps opening a drawing for writing.
- An `mv` that corrects 20,000 drawings (9 s), and a holder with 400 slips (0.5 s a move). An `mv` that corrects one drawing's 20,000 references takes 2 s, and 60,000 take 15 s.

### Bugs, worst first
Each starts in an empty folder, after `slips init` and this, which writes a drawing with one reference:

```sh
d() { mkdir -p "$(dirname "$1")"; printf '0\nBLOCK\n1\n%s\n0\nEOF\n' "$2" > "$1"; }
```

**1. A holder's working reference through a linked folder is broken on the way out, with no warning.**

```sh
d rev2/door.dxf; ln -s rev2 lib; d sheets/A1.dxf; mkdir issue
slips edit sheets/A1.dxf sh -c 'sleep 2; printf "0\nBLOCK\n1\n../../lib/door.dxf\n0\nEOF\n" > "$0"' &
sleep 1; slips mv sheets issue/sheets; wait; slips status
```
- Right: the path stays. It was added after the move, and reaches the door from issue/sheets (rule 1). It does stay if lib is a real folder.
- Seen: `../../lib/door.dxf -> ../../../lib/door.dxf`, which reaches nothing. `edit` exits with 0, and `status` shows nothing broken. The same happens with a link to a library outside the project, with a hidden folder, and under a plain lock, where `cp` breaks the copy's path too.
- The other way round, a holder who typed `../lib/door.dxf` before the move and saves after it should get `../../lib/door.dxf`. The path is left broken, and `edit` exits with 0. Only `status` shows it.

**2. A holder's working reference to a file outside the project is turned to another drawing, with no warning.**

```sh
d ../lib/door.dxf; d lib/door.dxf; d issue/sheets/A1.dxf
slips edit issue/sheets/A1.dxf sh -c 'sleep 2; printf "0\nBLOCK\n1\n../../lib/door.dxf\n0\nEOF\n" > "$0"' &
sleep 1; slips mv issue/sheets sheets; wait; slips status
```
- Right: the path stays, since it reaches the outer door as the names stand when it's saved. And NOTES.md says that the holder is told if it could mean two files.
- Seen: `../../lib/door.dxf -> ../lib/door.dxf`, the project's own door. There's no warning, and the exit code is 0.

**3. Under a plain lock, a save that first renames the old file to a backup gets the kept name, and the work misses the drawing.** Many editors save that way.

```sh
d plan.dxf
flock plan.dxf sh -c 'sleep 2; mv -T plan.dxf plan.bak && printf "999\nwork\n0\nEOF\n" > plan.dxf' &
sleep 1; slips mv plan.dxf level1.dxf; wait; slips apply; slips status; grep -l work *.dxf
```
- Right: the save fails, as README.md and rule 7 say, or at least somebody is told.
- Seen: the save succeeds. The work is in a new plan.dxf, and not in level1.dxf, which other drawings would now refer to. `apply` exits with 0, and `status` mentions nothing.

**4. Correcting a path in a Chinese code page changes the letters of the file's name.**

```sh
d 平面图.dxf; mkdir b
printf '0\nSECTION\n2\nHEADER\n9\n$ACADVER\n1\nAC1015\n9\n$DWGCODEPAGE\n3\nANSI_936\n0\nENDSEC\n0\nBLOCK\n1\n平面图.dxf\n0\nEOF\n' | iconv -f utf8 -t gbk > a.dxf
slips cp a.dxf b/copy.dxf; slips mv a.dxf b/a.dxf; iconv -f gbk -t utf8 b/*.dxf | grep dxf
```
- Right: `../平面图.dxf` in the drawing's code page, or a refusal. The ticket says that the copy's references reach the same files. NOTES.md says that this code page isn't read, but only `../` had to be added, and Cyrillic and Japanese names did survive.
- Seen: `../\U+01BD面\U+037C.dxf`, which reads as ../ƽ面ͼ.dxf, in the copy and in the moved drawing. Both commands exit with 0.

**5. A new copy can be given a kept name.**

```sh
d grid.dxf; d plan.dxf grid.dxf; d site.dxf; d option.dxf
slips edit plan.dxf sh -c 'sleep 3' &
sleep 1; slips mv grid.dxf axes.dxf
rm option.dxf; slips cp site.dxf option.dxf; slips mv option.dxf grid.dxf; wait
```
- Right: the last `mv` is refused (SPEC.md and rule 5), as it is if the copy is first called anything else. `cp` replaces no file, so removing an option is the way to start it again.
- Seen: `moved option.dxf to grid.dxf`. Until the holder exits, plan.dxf has the copy of the site for its grid.

**6. An old name isn't kept for a reference that goes through a link.**

```sh
d rev2/door.dxf; mkdir refs; ln -s ../rev2 refs/lib; d A1.dxf refs/lib/door.dxf; d other.dxf
slips edit A1.dxf sh -c 'sleep 3' &
sleep 1; slips mv refs common; slips status; mkdir -p refs/lib; slips cp other.dxf refs/lib/door.dxf; wait
```
- Right: refs is kept while the reference is pending (rule 5).
- Seen: `status` lists the pending reference and no kept name, and the unrelated copy is made at refs/lib/door.dxf.

**7. `status` leaves out a held drawing's broken references.**

```sh
d plan.dxf missing.dxf; slips status; slips edit plan.dxf sh -c 'sleep 2' &
sleep 1; slips status; wait
```
- Right: both reports have the `broken:` line. README.md says that `status` shows broken references, with no exception.
- Seen: only the first has it.

### For the owner to decide
Each of these was seen, and could hurt a user. Most follow from a limit that README.md or NOTES.md names.
- **A plain lock ends unnoticed when its program saves by renaming a new file over the drawing.** After that, `swap a.dxf b.dxf` corrected the drawing at once. The program's next save put `a.dxf` back, so it reached the wrong drawing, with no slip and no warning.
- **Absolute references break silently,** even to a file in the project. Neither `mv` nor `status` mentions them.
- **So do paths in other code pages.** With bug 4's files, `mv 平面图.dxf z.dxf` exits with 0, and neither corrects nor mentions the drawing that refers to it.
- **Deleting a folder that looks empty loses a holder's work,** if the held drawing was moved out of it. `mv` doesn't say that the working copy stays behind, and the warning comes after the loss.
- **`cp` copies a killed holder's work** (the open question in NOTES.md), though the ticket says "without what's in a holder's working copy". If there were no slips, nothing says that the work has gone into the original and the copy.
- **`cp` can copy half a save.** A plain-locked drawing that was half overwritten in place, without being cut short, gave a copy of half of each version, and exit code 0.
- **A program that opens a drawing and locks it later** locks the old file if a correction came between. The next move wrote to the drawing, and left no slip.
- **An editor that saves by a full path** fails to save once its folder is renamed, and one that returns at once leaves its later saves in a hidden stray file.
- **Every move leaves a slip file beside every binary DXF.** With 30 of them, 200 moves left 6,000 files. Each `mv` and `cp` exits with 3, which hides real warnings.
- **A space counts as a path.** An ordinary BLOCK whose code 1 is one space gets `../ ` there when it's copied to a subfolder. Whether any CAD program writes that isn't known.
- **`init` succeeds in a folder that contains a project,** and `status` there then refuses to run.

## 2027-01-09, a second look, at d655930
This looked where the first review didn't, and the code is the same. Everything was tried on the built tool. No second account was used: a colleague was played by root without its capabilities, among files that `chown` gave to another owner. No CAD program or power cut was tried.

These went right:
- Two movers and five holders running at once, with a fifth of the commands set to be killed. In about 26,000 commands, no reference went astray, and none of 4,500 saves was lost or doubled.
- About 2,000 runs of `swap`, `rename`, `edit` and `apply` with a real system call made to fail, each followed by `apply`. Immutable files, and a limit of 64 open files.
- A drawing of 2.3 GB (16 s), a project of 200,000 files (1.5 s a move), and a list of 10,000 lines while other drawings were being saved (6 s).
- Vim as the editor, a hold of seven minutes, `-C ..` from a folder that's then moved, and names with tabs, quotes or bytes that aren't UTF-8.

### Bugs, worst first
The numbers go on from the first review's. Each starts in an empty folder, after `slips init`, with `d` as above. Bugs 13 and 14 are run as root, and use this to do without root's powers:

```sh
plain() { setpriv --bounding-set=-all --inh-caps=-all "$@"; }
```

**8. A stray working copy overwrites a newer drawing, with no warning.** A new project is started from a folder that was copied while somebody held a drawing. It strikes if the new project's hold of that drawing has the same number, and every project counts from 1.

```sh
d sheets/A1.dxf old.dxf; mkdir ../next
slips edit sheets/A1.dxf sh -c 'sleep 2' &
sleep 1; cp -r sheets ../next; wait
cd ../next; slips init; d sheets/A1.dxf new.dxf
slips edit sheets/A1.dxf true; slips apply; cat sheets/A1.dxf
```
- Right: the drawing still says new.dxf, since no editor has saved anything (rule 4).
- Seen: `edit` fails with `sheets/.held-1.A1.dxf: it already exists`. Then `apply`, or a second `edit`, puts the other project's old version in the drawing's place, prints nothing and exits with 0. The newer version is gone.

**9. A holder's last save is deleted in favour of an earlier one, if a copy of its folder is put at the folder's old name.**

```sh
d sheets/A1.dxf
slips edit sheets/A1.dxf sh -c 'sed -i "1i 999\nmorning" "$0"; sleep 2; sed -i "1i 999\nafternoon" "$0"; sleep 2' &
sleep 1; cp -r sheets ../backup
sleep 2; slips mv sheets issued; cp -r ../backup sheets; wait; grep -r 'morning\|afternoon' .
```
- Right: issued/A1.dxf has both saves, or the holder is told and the work is set aside (rule 4).
- Seen: it has only the morning's, and the afternoon's is nowhere. `edit` exits with 0, and gives no warning.
- Just `slips mv sheets issued; cp -r issued sheets` does harm too, if the holder then undoes a saved change and saves the bytes that it began with. The drawing gets the change that was undone.

**10. A swap lets a program that's waiting for a held drawing destroy the other drawing.**

```sh
d a.dxf one.png; d b.dxf two.png
slips edit a.dxf sh -c 'sleep 3' &
sleep 1; sh -c 'flock 0; text=$(cat); printf "999\nwork\n%s\n" "$text" > a.dxf' < a.dxf &
sleep 1; slips swap a.dxf b.dxf; wait; grep png *.dxf
```
- Right: the swap is refused, as it is for a program that has the lock already, or at least somebody is told (rule 4). The program opened the drawing and asked for its lock a second before the swap, and /proc/locks shows it waiting.
- Seen: the swap and `edit` exit with 0. The program gets the lock on what's now b.dxf, and saves as a.dxf. Both files then say one.png, and the other drawing is gone.

**11. A drawing that's first saved while a move is reading gets no correction.** The large file only makes the reading take a second.

```sh
d a.dxf; d b.dxf; d zone.dxf
{ yes "$(printf '0\nLINE')" | head -n 100000000; printf '0\nEOF\n'; } > big.dxf; sync
slips swap a.dxf b.dxf &
sleep 0.3; d zone.dxf a.dxf; d new.dxf a.dxf; wait; slips status; grep dxf zone.dxf new.dxf
```
- Right: both say b.dxf. NOTES.md says that a save that comes while a move is reading counts like one before it.
- Seen: zone.dxf says b.dxf, but new.dxf still says a.dxf, which is now the wrong drawing. The exit code is 0, and `status` shows nothing.

**12. A rename breaks a reference through a link with no warning, if the link's target has another link on the way to the project.** That's what `ln -s "$PWD/…"` makes when a project is reached by a shortcut.

```sh
ln -s "$PWD" ../shortcut; cd ../shortcut
d rev2/door.dxf; ln -s "$PWD/rev2" lib; d A1.dxf lib/door.dxf
slips mv rev2 rev3; slips status; cat lib/door.dxf
```
- Right: it's refused, as NOTES.md says, and as it is without the shortcut.
- Seen: `moved rev2 to rev3`, and exit code 0. The reference reaches nothing, and `status` shows nothing broken. The same happens through a hidden link, or one outside the project that leads back in.

**13. A correction takes a colleague's drawing away from them.**

```sh
d grid.dxf; d ann.dxf grid.dxf; d bob.dxf grid.dxf
chown 1234 ann.dxf; chown 1234:4321 bob.dxf; chmod 644 ann.dxf; chmod 664 bob.dxf
plain slips mv grid.dxf axes.dxf; ls -ln
```
- Right: whoever could write to each drawing still can, since NOTES.md says that a correction keeps its permissions. Or else it keeps its slip, or there's a warning.
- Seen: both now belong to the mover, with mode 644, so their owner may no longer write to them. The exit code is 0. For bob.dxf the runtime says, once an hour, that "a saved file" has fewer permissions, and for ann.dxf nothing is said. `slips edit` takes a drawing over in the same way, even for a user who may not write to it.

**14. One move by a colleague with umask 077 stops everybody else's commands, and the holder's exit.** The `chown` stands for the colleague's having made the placeholder and the slip.

```sh
d grid.dxf; d plan.dxf grid.dxf
plain slips edit plan.dxf sh -c 'sleep 2' &
sleep 1; (umask 077; slips mv grid.dxf axes.dxf); chown 1234 grid.dxf plan.dxf.slip-0001
wait; plain slips apply; plain slips status
```
- Right: the holder can read its slip, and applies it on the way out (SPEC.md).
- Seen: the placeholder has mode 1500, and the slip 600. The holder's exit, `apply` and `status` each fail with `grid.dxf: access is denied`. The slip isn't applied, and any work stays in the working copy.

**15. After `chmod -R g+w`, an old name is never freed.** That's the usual way to share a project.

```sh
d grid.dxf; d plan.dxf grid.dxf
slips edit plan.dxf sh -c 'sleep 2' &
sleep 1; slips mv grid.dxf axes.dxf; chmod -R g+w .; slips status; wait
slips apply; slips mv axes.dxf grid.dxf
```
- Right: the name is listed as kept, and is free again afterward (rule 5).
- Seen: `status` lists no kept name, an empty folder grid.dxf stays until it's removed by hand, and the last `mv` says `grid.dxf already exists`.

**16. A path through a folder's kept name is refused for a false reason.**

```sh
d s/grid.dxf; d plan.dxf s/grid.dxf
slips edit plan.dxf sh -c 'sleep 2' &
sleep 1; slips mv s t; slips edit s/grid.dxf true; wait
```
- Right: it says that there's no s/grid.dxf, or that s is only an old name. Any colleague who hasn't heard of the rename will type this.
- Seen: `slips: .: it isn't a folder`. `mv` and `cp` say the same.

### For the owner to decide
Each of these was seen, and could hurt a user.
- **A colleague's open drawing counts as free, unless it has an flock.** This is what "where Linux can tell" in NOTES.md comes to: it can't tell for another user's file. A program that had the drawing open for writing saved into the replaced file, and its work was lost with no warning. An `fcntl` lock didn't help.
- **An flock isn't seen on a drawing that the mover can't read,** so a swap of it goes ahead. The only warning is that it keeps its slips.
- **One folder that a user can't read, such as lost+found, stops `mv`, `edit` and `status`** for that user.
- **A holder's "Save As" gets no slips.** After a swap, the new drawing reached the wrong file, with no warning.
- **An editor that respells a path makes it a new reference.** After a swap, a.dxf saved as ./a.dxf reached the wrong drawing. There's a warning, which says that the path "was added".
- **`status` never calls a reference broken if it leads outside the project or through a link,** even a link to nothing.
- **A list that was saved in Windows-1252 is accepted.** Küche.dxf got a name that isn't UTF-8, and those bytes went into a drawing whose header says that it's UTF-8.
- **`slips mv logo.png images/` renames the picture to `images`** if there's no such folder, and corrects the drawings to match.
- **A user's own file with a name such as plan.dxf.slip-2026 is deleted** by `apply`, with no word.
