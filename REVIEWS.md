# Reviews

## 2027-01-09, at 92462d3
I found no wrong layout, wrong figure, lost move or panic. I found three small bugs, in each of which the screen leaves out something that NOTES.md says it tells you.

### Bugs, worst first
Each was seen in the built program, on examples/maths.txt at 80 by 24.

1. **While a save is failing, the main screen shows no notices.**
   - Input: start with the list in a folder that doesn't exist. Move four_squares to the new file Z, press `p`, and then `u`.
   - Right: "Can't undo: four_squares is pinned.", as when saving works. NOTES.md says that such an undo "does nothing, and names that result".
   - Seen: the screen doesn't change at all. Its only message is "Not saved: …", so the failed save looks like the reason that undo does nothing. `m` and `b` on that result say nothing either.
2. **The list of better homes hides that its pins aren't being saved.**
   - Input: start with the list in a folder that doesn't exist. Press `a`, then `p` twice, and wait 3 seconds.
   - Right: "Not saved: …", as the list of moves shows. NOTES.md says "If a save fails … the screen says so".
   - Seen: nothing says so until the dialog is closed.
3. **With no moves or pins, a list on disk that differs isn't reported.**
   - Input: save one move and quit. Put `# ` before each of that move's lines, to set it aside, and start again.
   - Right: "The list on disk isn't the one that l shows", as when a comment is added to a list that still has a move. NOTES.md promises that if the list "differs in any way".
   - Seen: no warning, and the first `p` then replaces the lines that were set aside. A session that starts with no list is just as silent when a second session writes one, and then can't save its own first move.

### For the owner to decide
These follow README.md or NOTES.md, but could hurt a user.
- **Two pins can hide every split of a file.** Take one file with `a 100`, `b 1`, `c 1`, `d 1` and `e 1`, and no uses, and pin a and e. `s` and `h` say that no useful split was found, though moving b alone to a new file saves 21%. On the example library, pinning list_induction and merge_sort_stable does the same to Data.List.
- **A strike can be refused though the layout at the end is fine.** This is the open question in NOTES.md. Take files A, B and C, with a, b (which uses a) and c (which uses b). Move b to A, c to A, and c back to C. Striking the first move is refused for a circle, though it would give the library as it was loaded.
- **The screen can offer a `w` that can't work.** Resume a list, and add a comment to it in an editor before making any change. The screen says "Press w to save this one". `w` then gives "Not saved: another program has changed the list of moves" each time, and quitting exits with 1. The edited file is rightly left alone.
- **Your own comments in the list are lost at the next change,** with no copy kept. That includes a note such as "done up to here", which someone who follows the list might well add.
- **Undone moves are lost on quitting,** with no question. `u`, `u`, `q` empties a list of two moves, even if an earlier session made them.

### What I tried
- 300 drawn sessions of the built program, against a separate model of the rules: moves with each choice of helpers, pins, undo, redo, strikes, better homes, splits and restarts. The libraries had up to 16 results, in any order, with empty files and many ties. The saved list and the three figures agreed after every step.
- About 45,000 random keys, clicks and pastes, on screens from 1 by 1 to 200 by 60, with a restart after each session.
- A list that's cut short, doubled, has CR LF or a byte-order mark, is reached through a link, or is the library itself. Two sessions at once, and signals while a save is failing. New files with names such as `pinned`, `from`, `a#b` and `数学.群`.
- A circle of 59 files and 199 pinned helpers at 80 by 24. Both previews scroll.
- About 20 libraries of 200,000 results and up to 2 million uses, including hubs, layers and one huge file. Better homes opened within the promised times, at worst in 5.7 s in a very deep library, and a planted move with 300 helpers was found.
- Refusing a library whose one file is a single circle of 60,000 results takes 98 s, and 0.6 s with 5,000. I don't count that, as a real library is unlikely to have one.

## 2027-01-09, at a4ad279
A second look, where the first didn't go. The code hasn't changed since, so the three bugs above still stand. I found one more, and again no wrong layout, wrong figure or panic.

### Bug
1. **Escape is lost if it's pressed while the program is busy, so a move that you cancelled can be made and saved.**
   - Input: the first library of test/large.py (`write_library`), with no list of moves, at 80 by 24 in tmux. Press `a`. While it's searching, which takes about 2 seconds, press Escape, Down and Enter, a fifth of a second apart.
   - Right: Escape cancels the list, Down chooses the next file and Enter opens it, with nothing moved or saved. That's what the same keys do once the list is on the screen. SPEC.md asks for single keys, and the list says "esc cancel".
   - Seen, in every try: Enter accepts the first row of a list that was never on the screen long enough to read. The screen says "Moved r4604_37 and 3 others to F2942.", and the move is saved. With Escape, `/`, `top` and Enter, it pins one result and moves three others. With Escape and `q`, it neither closes the list nor quits.
   - `u` takes the move back, but any moves that were waiting to be redone are lost.

### For the owner to decide
These follow README.md or NOTES.md, but could hurt a user.
- **Even with no pins, the suggested splits can miss nearly all of the saving.** Take one file with `a 0`, `b 0` and `c 30 a`. `s` and `h` say that no useful split was found, though moving b alone to a new file saves 33%. With 0.1 for each 0, the best that they offer saves 0.2%. In 10 of 150 small drawn libraries, `h` found less than half of the best saving. In 4 of 25 with 20 files, `s` on some file beat everything that `h` listed. Unlike the better homes, the splits never say on the screen that they may have missed some.
- **`p` twice on a file loses the pins that it had.** Pin funext, and then press `p` twice on Logic.Basic, as if to take back a slip. funext is no longer pinned, that's saved at once, and `u` doesn't bring it back.
- **A destination that the library has since renamed comes back as a new file.** Move merge_sort_stable to Computing.Sorting, quit, rename that file in the library, and start again. The move now makes a new Computing.Sorting, and the only warning is that the list differs. A renamed result, even one that's only pinned, has the whole list refused.

### What I tried
- 216 lists of better homes against a separate model, in libraries of 256 or 300 results and 63 to 230 files, with moves and pins in between. All had the same rows, in the same order.
- The suggested splits against every possible split. On the example library, `s` finds the best one for each file.
- Names of 100 characters, both narrow and double width, at 80 by 24, and the wide ones at 120 by 24. The chosen row was whole in each screen that I looked at. New files named with no-break and zero-width spaces, quotes and mathematical letters all resume.
- A library that changes between sessions, or comes from a pipe. A list that's a folder, a pipe, a dangling link or over the limit on a file's size, or that's removed or edited during a session. Ctrl-Z, Ctrl-C, closing the terminal, the mouse wheel, and a click behind a dialog.
- With 200,000 results: `h` and `s` (1.3 s at worst), names of 60 characters, and 200,000 pins. Resuming 300 moves, or previewing a strike of the first, takes about 2 s. In a very deep library it takes 8 to 9 s, which is about 28 ms a move where README.md gives only 8.
