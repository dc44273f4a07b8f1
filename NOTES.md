# Notes

## Open questions about the spec
None.

## Rules that must always hold
1. Every result comes after the ones that it uses within its file.
2. Files never import each other in a circle. A move that would make one is refused, changes nothing, and shows a real circle. No other move is refused for that.
3. A file imports just the files that hold something that its results use.
4. A move loses no result, doubles none, and takes just those that its preview listed.
5. The count of affected files includes indirect users, each once.
6. The longest chain is a real chain of imports, and no chain takes longer.
7. My saved list of moves gives back the layout and the pins that I saw, and saving it never destroys a file that held something else.
8. If a move can be made with some of its helpers, the allowed choice with the fewest carries none that could have stayed.
9. While a result is pinned, nothing takes it out of its file.
10. A suggested move makes no circle, lowers the average recheck, and gives just the layout and figures that were shown.
11. Striking a move changes the file of no result but those that it listed.
12. A strike gives just the layout and figures that its preview showed.
13. Once I've pressed Escape on a list or a preview, no later key accepts it. README.md says which keys can't be told from a single one.
14. The screen never hides a notice behind a failed save, nor a failed save while I'm making changes.

## Other rules that a user would notice
- A library may list its files and results in any order. If a result is listed above something that it uses in its file, that is lifted above it, along with what it uses in turn. The rest keep their order.
- A library is refused, with the reason, if it has no results, names a file or a result twice, uses a result that it doesn't list, or already has a circle of files or of results. A result may use itself.
- Times are rounded to the microsecond, and a file costs nothing beyond its results.
- The file is the unit of rechecking. An edit to any result rechecks its whole file, and every file that imports that one, directly or not.
- In the averages, every result is equally likely to be edited.
- Imports are all the direct ones, even where another import would bring the same file in.
- The program chooses where in its new file a result goes, and moving it back restores its place.
- A result's helpers are those that it uses, directly or through other helpers, and that are in the file that it leaves or in a file that waits on the one that it goes to. That's judged before the move. A pinned result is never a helper, and so nor is anything that's reached only through it.
- A preview names each pinned result that would be a helper if nothing were pinned, even one that's reached only through another.
- A preview offers to carry all the helpers, and to leave them all. The helpers that *must come* are the smallest set of them with which the move makes no circle. If there's such a set, and it's neither empty nor all of them, carrying only those is a third choice, between the two.
- The allowed choice that leaves least to recheck is highlighted first. A tie goes to the one that's listed first.
- Of several circles, a refused move shows a shortest one.
- A file that loses its last result stays in the outline. Undo removes a file that its move made.
- A heavy file is one whose split would save the most rechecking, and not just one that's slow to check.
- A split moves the part with fewer results to FILE.Base, if that's the lower part, or else to FILE.Extra. If that part holds a pinned result, the other moves instead, and if both do, the split isn't suggested. Only splits that lower the average recheck are suggested.
- In a library of up to 300 results and 3,000 uses, `s` also lists the best split of one unpinned result, if that beats all its other rows. The result goes to FILE.Base if its file uses it, and otherwise to FILE.Extra. `h` there lists the best split of each file, for the six that save most.
- A result's *nearby* files are the other files that hold something that it uses directly, or that uses it directly. One is a *better home* if the choice of helpers that a preview would highlight is allowed, and lowers the average recheck. A pinned result has none.
- A list of better homes has the best ten at most, with the lowest average recheck first. Ties go to fewer helpers, then to the result's name, then to the file's name. For a file or the whole library, it has only each result's best home.
- In a library of up to 300 results and 3,000 uses, every nearby file is tried. In a larger one an estimate may pick which to try. If any is left untried, the list says that it may have missed some, and so does the notice that none was found.
- With 5,000 files, 200,000 results and 2 million uses, a list of better homes opens within 5 seconds, or 15 if the library is very deep.
- `p` in a list of better homes works the list out again, and chooses its first row. If nothing is left, the list closes.
- A pin belongs to a result. `p` on a file pins those that are there now, or unpins them if all are pinned, and a result that arrives later isn't pinned.
- Undo and redo leave pins alone. One that would move a pinned result does nothing, and names that result.
- Pinning or unpinning is a change, and is saved like a move. The pins come last in the list of moves. A list is refused, with its line, if it pins an unknown result, or moves a result below the line that pins it.
- The list of moves isn't written until the first change, or `w`. Until then, if the one on disk differs in any way from the one that `l` shows, the screen says so, and doesn't call the moves saved. With no moves or pins, a missing or empty file doesn't differ.
- Before the first change, if the list on disk differs and isn't what the session started from, or can't be read, or its folder is gone, the screen says that another program has changed it, and `w` does nothing. A file that doesn't differ may be replaced by a later save, whoever wrote it. A full or read-only disk is only found by trying to save.
- In a list of moves, comments below the program's warning line are replaced at the next save. A file with any other comment is refused and left alone.
- Undo reaches into earlier sessions' moves, and redo lasts for one session. An undo is saved at once, and quitting doesn't ask, so moves that are left undone are lost.
- After a strike it's as if that move had never been made. The others keep their order, results and destinations, and their helpers aren't chosen again. Each takes its results from wherever they then are, leaves out any that's already in its destination, and goes too if none is left. A file that the struck move made is gone, unless a remaining move goes there.
- A strike can't be undone, and leaves nothing to redo. `u` then undoes the last remaining move.
- A strike is refused if any later move would then make a circle, even one that a move after it would break again, since the list has to be followed in order. Its preview names the first such move, and shows the circle. Failing that, it's refused if a pinned result would end in another file, and its preview names each one. A pinned result that would end where it is doesn't stop it.
- The lines of a move, for `d`, are its heading and the indented lines below that. A blank line belongs to no move.
- A strike's preview compares the layout now with the one at the end of the new list. The imports of a file that would be gone count as dropped.
- After a strike the list's chosen line is the heading of the move that took its place, or else of the last move. The outline selects the struck move's result, as after an undo. The list stays open if it still has a move or a pin.
- A list of moves that doesn't fit the library is refused, with its line, and left alone. So after making the moves for real, start a new list.
- The list on disk is looked at every 2 seconds, and at the end. After the first change, one that's gone is written again.
- If a save fails, or another program has changed the list, the screen says so, in any dialog too, and the save is tried again. If it still fails at the end, the moves are printed and the exit code is 1.
- If the reason for a failed save is wider than 160 columns, as with a very long path, the screen has just its end. Beside a notice of several lines, it's cut to one.
- On a terminal of 80 by 24 or more, the chosen row can be read whole with no further key, for names of up to 100 characters. That goes for the outline, the details, the chain, find, the choice of a destination, the suggested splits, the better homes and the list of moves. It runs on over several lines if it has to. Other rows may be cut, and then end in "…".
- A special key that the program can't name, such as the keypad's middle one, closes a dialog as Escape does. It can't be told from Escape and some typing.
- A dialog whose rows don't fit grows with the terminal, past 100 columns.
