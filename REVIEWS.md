# Reviews

## 2027-01-09, at 38eb84d
Everything was tried on the built tool, as root, with hand-written drawings. No second account, CAD program or power cut was tried.

These went right:
- About 1,900 random histories of 30 steps, with moves, swaps, lists, copies, holds, plain locks and real kills. Each reference was followed on the disk to the drawing that it meant.
- `cp` to odd, long, hidden, taken and linked names, with a file size limit, and with an owner, an ACL and a folder's default ACL.
- Commands while another program makes and removes files, or keeps opening a drawing for writing.
- An `mv` that corrects 20,000 drawings (9 s), and a holder with 400 slips (0.5 s a move). An `mv` that corrects one drawing's 20,000 references takes 2 s, and 60,000 take 15 s.

### Bugs, worst first
Each starts in an empty folder, after `slips init` and this, which writes a drawing with one reference:

```sh
d() { mkdir -p "$(dirname "$1")"; printf '0\nBLOCK\n1\n%s\n0\nEOF\n' "$2" > "$1"; }
```

**1. A holder's working reference through a linked folder is broken on the way out, with no warning.**

```sh
d rev2/door.dxf; ln -s rev2 lib; d sheets/A1.dxf; mkdir issue
slips edit sheets/A1.dxf sh -c 'sleep 2; printf "0\nBLOCK\n1\n../../lib/door.dxf\n0\nEOF\n" > "$0"' &
sleep 1; slips mv sheets issue/sheets; wait; slips status
```
- Right: the path stays. It was added after the move, and reaches the door from issue/sheets (rule 1). It does stay if lib is a real folder.
- Seen: `../../lib/door.dxf -> ../../../lib/door.dxf`, which reaches nothing. `edit` exits with 0, and `status` shows nothing broken. The same happens with a link to a library outside the project, with a hidden folder, and under a plain lock, where `cp` breaks the copy's path too.
- The other way round, a holder who typed `../lib/door.dxf` before the move and saves after it should get `../../lib/door.dxf`. The path is left broken, and `edit` exits with 0. Only `status` shows it.

**2. A holder's working reference to a file outside the project is turned to another drawing, with no warning.**

```sh
d ../lib/door.dxf; d lib/door.dxf; d issue/sheets/A1.dxf
slips edit issue/sheets/A1.dxf sh -c 'sleep 2; printf "0\nBLOCK\n1\n../../lib/door.dxf\n0\nEOF\n" > "$0"' &
sleep 1; slips mv issue/sheets sheets; wait; slips status
```
- Right: the path stays, since it reaches the outer door as the names stand when it's saved. And NOTES.md says that the holder is told if it could mean two files.
- Seen: `../../lib/door.dxf -> ../lib/door.dxf`, the project's own door. There's no warning, and the exit code is 0.

**3. Under a plain lock, a save that first renames the old file to a backup gets the kept name, and the work misses the drawing.** Many editors save that way.

```sh
d plan.dxf
flock plan.dxf sh -c 'sleep 2; mv -T plan.dxf plan.bak && printf "999\nwork\n0\nEOF\n" > plan.dxf' &
sleep 1; slips mv plan.dxf level1.dxf; wait; slips apply; slips status; grep -l work *.dxf
```
- Right: the save fails, as README.md and rule 7 say, or at least somebody is told.
- Seen: the save succeeds. The work is in a new plan.dxf, and not in level1.dxf, which other drawings would now refer to. `apply` exits with 0, and `status` mentions nothing.

**4. Correcting a path in a Chinese code page changes the letters of the file's name.**

```sh
d 平面图.dxf; mkdir b
printf '0\nSECTION\n2\nHEADER\n9\n$ACADVER\n1\nAC1015\n9\n$DWGCODEPAGE\n3\nANSI_936\n0\nENDSEC\n0\nBLOCK\n1\n平面图.dxf\n0\nEOF\n' | iconv -f utf8 -t gbk > a.dxf
slips cp a.dxf b/copy.dxf; slips mv a.dxf b/a.dxf; iconv -f gbk -t utf8 b/*.dxf | grep dxf
```
- Right: `../平面图.dxf` in the drawing's code page, or a refusal. The ticket says that the copy's references reach the same files. NOTES.md says that this code page isn't read, but only `../` had to be added, and Cyrillic and Japanese names did survive.
- Seen: `../\U+01BD面\U+037C.dxf`, which reads as ../ƽ面ͼ.dxf, in the copy and in the moved drawing. Both commands exit with 0.

**5. A new copy can be given a kept name.**

```sh
d grid.dxf; d plan.dxf grid.dxf; d site.dxf; d option.dxf
slips edit plan.dxf sh -c 'sleep 3' &
sleep 1; slips mv grid.dxf axes.dxf
rm option.dxf; slips cp site.dxf option.dxf; slips mv option.dxf grid.dxf; wait
```
- Right: the last `mv` is refused (SPEC.md and rule 5), as it is if the copy is first called anything else. `cp` replaces no file, so removing an option is the way to start it again.
- Seen: `moved option.dxf to grid.dxf`. Until the holder exits, plan.dxf has the copy of the site for its grid.

**6. An old name isn't kept for a reference that goes through a link.**

```sh
d rev2/door.dxf; mkdir refs; ln -s ../rev2 refs/lib; d A1.dxf refs/lib/door.dxf; d other.dxf
slips edit A1.dxf sh -c 'sleep 3' &
sleep 1; slips mv refs common; slips status; mkdir -p refs/lib; slips cp other.dxf refs/lib/door.dxf; wait
```
- Right: refs is kept while the reference is pending (rule 5).
- Seen: `status` lists the pending reference and no kept name, and the unrelated copy is made at refs/lib/door.dxf.

**7. `status` leaves out a held drawing's broken references.**

```sh
d plan.dxf missing.dxf; slips status; slips edit plan.dxf sh -c 'sleep 2' &
sleep 1; slips status; wait
```
- Right: both reports have the `broken:` line. README.md says that `status` shows broken references, with no exception.
- Seen: only the first has it.

### For the owner to decide
Each of these was seen, and could hurt a user. Most follow from a limit that README.md or NOTES.md names.
- **A plain lock ends unnoticed when its program saves by renaming a new file over the drawing.** After that, `swap a.dxf b.dxf` corrected the drawing at once. The program's next save put `a.dxf` back, so it reached the wrong drawing, with no slip and no warning.
- **Absolute references break silently,** even to a file in the project. Neither `mv` nor `status` mentions them.
- **So do paths in other code pages.** With bug 4's files, `mv 平面图.dxf z.dxf` exits with 0, and neither corrects nor mentions the drawing that refers to it.
- **Deleting a folder that looks empty loses a holder's work,** if the held drawing was moved out of it. `mv` doesn't say that the working copy stays behind, and the warning comes after the loss.
- **`cp` copies a killed holder's work** (the open question in NOTES.md), though the ticket says "without what's in a holder's working copy". If there were no slips, nothing says that the work has gone into the original and the copy.
- **`cp` can copy half a save.** A plain-locked drawing that was half overwritten in place, without being cut short, gave a copy of half of each version, and exit code 0.
- **A program that opens a drawing and locks it later** locks the old file if a correction came between. The next move wrote to the drawing, and left no slip.
- **An editor that saves by a full path** fails to save once its folder is renamed, and one that returns at once leaves its later saves in a hidden stray file.
- **Every move leaves a slip file beside every binary DXF.** With 30 of them, 200 moves left 6,000 files. Each `mv` and `cp` exits with 3, which hides real warnings.
- **A space counts as a path.** An ordinary BLOCK whose code 1 is one space gets `../ ` there when it's copied to a subfolder. Whether any CAD program writes that isn't known.
- **`init` succeeds in a folder that contains a project,** and `status` there then refuses to run.
