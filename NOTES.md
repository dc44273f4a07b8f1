# Notes

## Open questions about the spec
- **What does an edit recheck?** The spec counts affected files, so the file is taken as the unit: an edit to any result rechecks its whole file, and every file that imports that one, directly or not.
- **Which edits?** The spec gives no history of edits, so the headline figure is an average in which every result is equally likely to be edited.
- **Which helpers are "needed"?** Taken as those that the result uses, directly or through other such helpers, and that are in the file that it leaves or in a file that waits on the one that it goes to. That's judged before the move, so if carrying one helper ends a file's wait, the other helpers from that file are offered too, though they could have stayed. Carrying a slow one can leave more to recheck. To leave it behind, move the other helper first, by itself.
- **What's a "heavy" file?** Taken as one whose split would save the most rechecking, and not just one that's slow to check.
- **Are comments in a list of moves "something else" (rule 7)?** Taken as yes, unless they're below the line that the program writes at the top, which warns that they're replaced. Those are lost at the next save. A file with any other comment is refused and left alone.
- **Should undone moves outlive the session?** Taken as no. Each undo is saved at once, so undoing earlier sessions' moves to compare, and then quitting without redoing them, loses them with no warning.

## Rules that must always hold
1. Every result comes after the ones that it uses within its file.
2. Files never import each other in a circle. A move that would make one is refused, changes nothing, and shows a real circle. No other move is refused for that.
3. A file imports just the files that hold something that its results use.
4. A move loses no result, doubles none, and moves only those that I agreed to move.
5. The count of affected files includes indirect users, each once.
6. The longest chain is a real chain of imports, and no chain takes longer.
7. My saved list of moves gives back the layout that I saw, and saving it never destroys a file that held something else.

## Other rules that a user would notice
- A library may list its files and results in any order. If a result is listed above something that it uses in its file, that is lifted above it, along with what it uses in turn. The rest keep their order.
- A library is refused, with the reason, if it has no results, names a file or a result twice, uses a result that it doesn't list, or already has a circle of files or of results. A result may use itself.
- Times are rounded to the microsecond, and a file costs nothing beyond its results.
- Imports are all the direct ones, even where another import would bring the same file in.
- The program chooses where in its new file a result goes, and moving it back restores its place.
- Helpers are carried all together or not at all. The choice that leaves less to recheck is highlighted first.
- Of several circles, a refused move shows a shortest one.
- A file that loses its last result stays in the outline. Undo removes a file that its move made.
- A split moves the part with fewer results to FILE.Base, if that's the lower part, or else to FILE.Extra. Only splits that lower the average recheck are suggested.
- The list of moves isn't written until the first change, or `w`. Until then, if the one on disk differs in any way from the one that `l` shows, the screen says so, and doesn't call the moves saved.
- Undo reaches into earlier sessions' moves, and redo lasts for one session.
- A list of moves that doesn't fit the library is refused, with its line, and left alone. So after making the moves for real, start a new list.
- The list on disk is looked at every 2 seconds, and at the end. After the first change, one that's gone is written again.
- If a save fails, or another program has changed the list, the screen says so and the save is tried again. If it still fails at the end, the moves are printed and the exit code is 1.
