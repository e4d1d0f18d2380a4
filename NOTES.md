# Notes

## Open questions about the spec
- **Which file format is a drawing?** The spec names none. Here it's text DXF. Any other file, such as a DWG or a picture, can be renamed and referred to, but references inside it aren't seen.
- **Which drawings are "unrelated" and "new"?** Swapping names needs one drawing to take another's old name. So a drawing that was already in the project when the name was given up may take it, and one that arrived later may not.
- **What does a reference mean if the holder adds it while names are changing?** Nobody can see when it was typed. It's read by the names as they stood when it was first seen saved, or else by the latest earlier names under which it reaches a file. If it could mean two files, the holder is told.

## Rules that must always hold
1. Once its slips are applied, every reference reaches the drawing that it originally meant, through any chain of moves and swaps.
2. No slip is missed or applied twice, even if it's left just as the holder exits, or a command is killed, or the power fails.
3. A rename never waits for a holder, and never writes to a drawing that somebody has locked.
4. Nobody's work is lost: a rename replaces no file, a holder's saves are kept, and a correction changes nothing but references.
5. An old name is kept from new drawings while a pending reference still uses it, and is free again afterward.
6. The status report shows every saved reference that awaits a correction, and whom it awaits.
