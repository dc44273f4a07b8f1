# Notes

## Open questions about the spec
None.

## Rules that must always hold
1. Every result comes after the ones that it uses within its file.
2. Files never import each other in a circle. A move that would make one is refused, changes nothing, and shows a real circle. No other move is refused for that.
3. A file imports just the files that hold something that its results use.
4. A move loses no result, doubles none, and takes just those that its preview listed.
5. The count of affected files includes indirect users, each once.
6. The longest chain is a real chain of imports, and no chain takes longer.
7. My saved list of moves gives back the layout and the pins that I saw, and saving it never destroys a file that held something else.
8. If a move can be made with some of its helpers, the allowed choice with the fewest carries none that could have stayed.
9. While a result is pinned, nothing takes it out of its file.
10. A suggested move makes no circle, lowers the average recheck, and gives just the layout and figures that were shown.
11. A strike changes the file of no result but those that the struck move listed, and gives just the layout and figures that its preview showed.
12. Once I've pressed Escape on a list or a preview, no later key accepts it. README.md says which keys can't be told from a single one.
13. The screen never hides a notice behind a failed save, nor a failed save while I'm making changes.

## Other rules that a user would notice
**The library**
- A result that's listed above something that it uses in its file has that lifted above it, along with what that uses in turn. Otherwise files and results may come in any order, and keep it.
- A library is refused, with the reason, if it has no results, names a file or a result twice, uses a result that it doesn't list, or already has a circle of files or of results. A result may use itself.
- Times are rounded to the microsecond, and a file costs nothing beyond its results.
- Imports are all the direct ones, even where another import would bring the same file in.

**Moves**
- The program chooses where in its new file a result goes, and moving it back restores its place. A file that loses its last result stays in the outline, unless the move that made it is undone.
- A result's *helpers* are those that it uses, directly or through other helpers, and that are in the file that it leaves or in a file that waits on the one that it goes to. That's judged before the move. A pinned result is never a helper, and so nor is anything that's reached only through it. A preview names each pinned result that would be a helper if nothing were pinned.
- A preview offers to carry all the helpers, and to leave them all. The helpers that *must come* are the smallest set with which the move makes no circle, and if that's neither empty nor all of them, it's a third choice, between the two. Of the allowed choices that leave least to recheck, the first starts highlighted.

**Splits**
- A split moves the part with fewer results to FILE.Base, if that's the lower part, or else to FILE.Extra. If that part holds a pinned result, the other moves instead, and if both do, the split isn't suggested.
- In a library of up to 300 results and 3,000 uses, `s` also lists the best split of one unpinned result, if that beats all its other rows. The result goes to FILE.Base if its file uses it, and otherwise to FILE.Extra.
- A *heavy* file is one whose split would save the most rechecking, and not just one that's slow to check. `h` lists one split for each of the six heaviest.

**Better homes**
- A better home is judged by the choice of helpers that a preview would highlight. A pinned result has none.
- A list has the lowest average recheck first. Ties go to fewer helpers, then to the result's name, then to the file's name. `p` works the list out again and chooses its first row, or closes it if nothing is left.
- If any home was left untried, the notice that none was found says that it may have missed some, as a list would.

**Pins**
- A pin belongs to a result. `p` on a file pins those that are there now, or unpins them if all are pinned, and a result that arrives later isn't pinned.
- An undo or a redo that a pin stops names the pinned result.

**Strikes**
- `d` works on a move's heading and the indented lines below it. A blank line belongs to no move.
- The remaining moves' helpers aren't chosen again. Each move takes its results from wherever they then are, leaves out any that's already in its destination, and goes too if none is left. A file that the struck move made is gone, unless a remaining move goes there.
- A preview compares the layout now with the one at the end of the new list, and counts the imports of a file that would be gone as dropped. If it's refused, it shows the first later move that would make a circle, even one that a move after it would break again. Failing that, it names each pinned result that would end in another file.
- Afterwards the list's chosen line is the heading of the move that took the struck one's place, or else of the last move, and the list closes if it has no move or pin left. The outline selects the struck move's result, and `u` undoes the last remaining move.

**The list on disk**
- A list is refused at the start, with its line, and left alone, if it doesn't fit the library, pins an unknown result, moves a result below the line that pins it, or has a comment that isn't below the program's warning line. The program writes the pins last.
- Nothing is written until the first change, which may be to a pin, or `w`. Until then, a list that differs in any way from the one that `l` shows isn't called saved, though with no moves or pins, a missing or empty file doesn't differ. One that doesn't differ may be replaced by a later save, whoever wrote it. One that differs counts as changed by another program, so that `w` does nothing, if it isn't what the session started from, can't be read, or has lost its folder.
- From then on, a list that's gone is written again, and a save that fails is tried again at each look at the disk. A full or read-only disk is only found by trying. If the save still fails at the end, the moves are printed and the exit code is 1.

**The screen**
- While anything is pinned, a notice that's wider than 44 columns is shown whole, in place of the count of what's saved.
- A failed save is shown in every dialog too. If its reason is wider than 160 columns, as with a very long path, the screen has just its end. Beside a notice of several lines, it's cut to one.
- On a terminal of 80 by 24 or more, the chosen row of any list can be read whole with no further key, for names of up to 100 characters, and runs on over several lines if it has to. Other rows may be cut, and then end in "…". A dialog whose rows don't fit grows with the terminal, past 100 columns.
- A special key that the program can't name, such as the keypad's middle one, closes a dialog as Escape does. It can't be told from Escape and some typing.
