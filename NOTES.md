# Notes

## Open questions about the spec
- **What does an edit recheck?** The spec counts affected files, so the file is taken as the unit: an edit to any result rechecks its whole file, and every file that imports that one, directly or not.
- **Which edits?** The spec gives no history of edits, so the headline figure is an average in which every result is equally likely to be edited.
- **Which helpers are "needed"?** Taken as those that the result uses, directly or through other such helpers, and that are in the file that it leaves or in a file that waits on the one that it goes to.
- **What's a "heavy" file?** Taken as one whose split would save the most rechecking, and not just one that's slow to check.

## Rules that must always hold
1. Every result comes after the ones that it uses within its file.
2. Files never import each other in a circle. A move that would make one is refused, changes nothing, and shows a real circle. No other move is refused for that.
3. A file imports just the files that hold something that its results use.
4. A move loses no result, doubles none, and moves only those that I agreed to move.
5. The count of affected files includes indirect users, each once.
6. The longest chain is a real chain of imports, and no chain takes longer.
7. My saved list of moves gives back the layout that I saw, and saving it never destroys a file that held something else.
