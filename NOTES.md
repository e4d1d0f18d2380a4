# Notes

## Rules that must always hold
1. Once its slips are applied, every reference reaches the drawing that it originally meant, through any mix of lists, moves and swaps.
2. No slip is missed or applied twice, even if it's left just as the holder exits, or a command is killed, or the power fails.
3. A rename or a list never waits for a holder, and never writes to a drawing that somebody has locked.
4. Nobody's work is lost: a rename replaces no file, a holder's saves are kept, and a correction changes nothing but references.
5. An old name is kept from new drawings while a pending reference still uses it, and is free again afterward, unless rule 7 keeps it.
6. The status report shows every saved reference that awaits a correction, and whom it awaits.
7. While a drawing is under a plain lock, or a program is seen waiting for its lock, no other file gets a name that it has had in that time, or one that such a name has become by going along with its folder, apart from the instant of a rename.
8. A corrected reference reaches its file when it's read as its drawing's header says, within the limits on letters and code pages below.
9. A list takes effect whole or not at all, and loses no file, even if it's killed or the power fails.
10. A preview changes nothing, and refuses the lists that the real run would.
11. A copy replaces no file, and appears whole or not at all, even if the command is killed or the power fails.
12. A copy differs from its original in nothing but references, and each of those reaches the file that the original's means.
13. Copying never waits for a holder.
14. Only what a holder saved in its own working copy ever becomes the drawing. A copy of a working copy is left alone.
15. A reference that works when its holder adds it is never broken or led to another file without a warning.

## Other rules
**Drawings and names**
- Any file that isn't text DXF, such as a DWG or a picture, can be renamed and referred to, but references inside it aren't seen.
- Hidden files and folders aren't part of the project, and a project can't contain another.
- Names match exactly, once DXF's `\U+` escapes are decoded, so case counts. A broken reference reaches any file that's moved to its name.
- A rename is refused if it would add or drop the ending .dxf, give a reference a name with a backslash or a line break, or break a reference that goes through a symbolic link. README.md gives the links that it misses for a drawing that's free and has no slips.
- A rename makes no folders, and a path through a file is refused like one through a missing folder. A command that has to write to a folder and may not is refused in that folder's present name, and in a list that's the line's fault.

**Slips and corrections**
- A drawing gets a slip for every move while it's locked, and while it can't be read, until it's mended or removed. One that's moved or removed by other means loses its slips, with a warning. The slips beside a drawing are copies of the ledger in .slips, so editing or deleting one changes nothing.
- `mv`, `swap`, `rename` and `cp` also apply any slips that have become free, even if they're then refused, and `edit` those of its own drawing. So `cp` copies a killed holder's work.
- A corrected path keeps its kind of slash, a leading `./` and the use of escapes. A detour such as a/../b is straightened only by a move that would break it.
- A correction replaces the drawing's file, so that no crash can leave half a drawing, and keeps its permissions. Other hard links keep the old contents.
- A drawing is *older* if its header's `$ACADVER` is before AC1021, but not if it has no version. For a held drawing, the saved version that's being corrected decides. In an older drawing, a corrected path has its letters outside ASCII as escapes, whatever the code page, but one above U+FFFF as UTF-8. If its `$DWGCODEPAGE` is ANSI_1252, in either case, or isn't given, a path that isn't valid UTF-8 is read and printed as Windows-1252, and a rename that needs it to refer to a name that isn't UTF-8 is refused. Any other path's bytes are the file's name, since no other code page is read.
- After a crash, the files' inodes tell whether a move was made. If other programs replace the files at both its names before the next command, that can be misjudged.

**References that are added while names are changing**
- Such a reference is read by the names as they stood when it was first seen saved, or else by the latest earlier names under which it reaches a file. In a drawing that couldn't be read, it's taken to have been there at the first such slip, unless it only reaches a file by later names. If it could mean two files, there's a warning.
- A file that's behind a link, hidden, outside the project or in a folder that the user can't look into is taken to have been there all along. If a move came before the save and the link no longer leads to the file, the corrected path goes straight to it.
- A path that's spelled just like an earlier reference in that drawing is taken to mean the same file. If that name has passed to another file, the holder is told, provided the path now appears more often or in another place among the references.
- A reference that's added under a plain lock to a killed holder's drawing starts from the drawing's folder, wherever the working copy is. Its slips list it, and its old name is kept.

**Holds and working copies**
- A hold lasts until the editor and the programs that it started have ended, apart from any that close the files they inherit. SIGTERM and SIGHUP are passed to the editor, and it gets SIGHUP if `slips edit` is killed.
- A holder's own working copy is the one in the very folder where the hold began, wherever the tool has moved that. A hold that an earlier version began goes by the name alone. Whoever applies the slips is warned if it has gone. Until then, its folder is named even for a killed holder, unless it's the project's top or the working copy has gone.
- A holder's work is set aside, with a warning, if it isn't a whole drawing, or if something that ignores locks has changed or removed the drawing. So is a file of the working copy's name in a folder that has taken its folder's name, in a restored folder or in a copied project, which also stays where it is. But it isn't set aside if it's older than the holder's own, or the same as that or as the drawing was.
- A hold's number passes over those of stray working copies of that name. `status` lists every stray working copy but those that a hold has passed over.

**Locks and kept names**
- A drawing is locked if a program has an flock on it, or has it open for writing, where Linux can tell. Other kinds of lock file aren't known.
- A drawing under a plain lock can be moved, but not swapped. Its old names are kept until its slips are applied, even if nothing refers to them or it was the folder that was renamed: after s/plan.dxf becomes s/level1.dxf and s becomes t, both s/plan.dxf and t/plan.dxf are kept. A file that appears at one is an ordinary file once the name is freed.
- A plain lock or a save that comes while a move is reading counts like one before it, and the drawing gets a slip. The move starts over for that, three times at most, and then gives every drawing a slip.
- A program that's waiting for a held drawing may have opened it earlier, so no move or copy gives away any name that the drawing has had in the hold. The names stay kept past the holder's exit, while `status` lists the drawing with no slips. Once the program has given up or unlocked, they're freed by the next command that would apply the drawing's slips.
- A program that /proc/locks shows waiting for an flock gets it on the corrected drawing. If the file has other hard links, it gets the old one, with a warning. It locks an old file, unseen, if it tries one open file over and over, starts to wait in the instant of the replacement, or is waiting when the command is killed.
- A name is kept for a reference only once that has been saved: from just after the rename, or for one that's saved later, from the next command that changes anything. There's no warning of a file that appears at such a name.
- A name that's kept for a reference is kept only from drawings that arrived after it was given up. One that was already in the project may take it, as a swap needs, and so may the drawing that gave it up. A file that another program puts in place of a removed one can't be told from a save, unless a move came between.
- Root can copy a file into a placeholder, which is then an ordinary folder and stays.

**Lists**
- A list has one slip number, and what these notes say of a move holds for it. Only its outcome is judged, so a folder may trade places with one inside it.
- A line of only spaces and tabs is blank, and elsewhere spaces are part of a name. A new name is followed through symbolic links as they'll stand afterward. A line with the same name twice keeps that name even if its folder is renamed, so some folder then has to take the old one's name.
- A line at fault gets one reason. Its old name still counts as given up, so the line that takes that name isn't blamed too. A name that's kept, or that a plain lock needs, is blamed on the line that takes it.
- A list that's interrupted before it has begun to give out new names is taken back, and otherwise it's finished, unless the disk refuses. It's unfinished until the free drawings have been corrected. While something is in its way, or a folder that it needs has gone, every command that changes anything exits with 1, and a holder's work stays in its working copy until `slips apply`.
- A preview gives the warnings that the list itself would, and then exits with 3. Apart from a folder that the user may not write to, it can't foresee that the disk will refuse a rename or a correction. Drawings that are hard links to one file may come in another order.

**Copies**
- A copy always counts as a new drawing. It can't take the name of a missing drawing that has slips, or one that a program with a plain lock may save under.
- A copy is refused, as a rename is, if it can't hold a reference's new path, or if that would break a reference that goes through a symbolic link. FROM can't be a link itself. If one of its references could mean two files, there's a warning.
- A copy gets its original's mode whatever the umask is, and its group, ACL and owner too as far as the user may give them.
- A `cp` that's killed may leave a hidden file in TO's folder, until the next command that changes anything. If the disk fails once the copy has its name, the copy stays, with a warning.
