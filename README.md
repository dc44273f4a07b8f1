# Homes for Lemmas
An outline of a proof library's files, in the terminal. Move a result to another file, and the imports are derived again, with how much less has to be rechecked after an edit. It offers to carry helpers along, or just those that must come, refuses a move that would make a circle of imports, suggests better homes for results and where to split heavy files, leaves the results that you pin where they are, and saves a list of moves for you to make in the real library.

    stet build
    tmp/main examples/maths.txt moves.txt

The first file is the library, which is never changed. The second is the list of moves, which also has your pins. It's saved after every change, and the next session carries on from it. If the library has changed in between, the places and imports in the list may be out of date. The screen then says that the list differs, and `w` saves the new one. If another program changes the list during a session, the screen says that instead, and the file is left alone. Undo reaches into earlier sessions' moves, but redo lasts for one session, so moves that you leave undone are lost when you quit. After making the moves for real, start a new list.

To try it, press `c` to see the longest chain of waiting. Three lines down, Analysis.Limits is waited for "only for sq_nonneg". Press Enter there, then `m`, type `Algebra.Squares`, and press Enter twice. The chain falls from 5m24s to 3m41s. Or press `a`, and let it find the misplaced results for you.

| Key | What it does |
|-|-|
| Up, Down, Enter, Left, Right | Choose a row, and open or close a file |
| Tab | Go into the details, where Enter jumps to the file or result on a line |
| `m` | Move the result to another file or a new one, after a preview |
| `b` | List the result's better homes, or the best home of each result in the file |
| `a` | List the best homes in the whole library |
| `p` | Pin or unpin the result, or all those in the file. In a list of better homes, pin that row's result |
| `s`, `h` | Suggest splits of this file, or of the heaviest files in the library |
| `c` | Show the longest chain, with the reason for each import |
| `/` | Find a file or a result |
| `l` | Show the list of moves and pins |
| `d` | In that list, strike the move on the chosen line, after a preview |
| `w` | Save that list, if the screen says that the one on disk differs |
| `u`, `r`, `q` | Undo, redo, quit |

Keys do the same however fast they come, even during a search, and there are no Alt keys. The exception is **Escape followed by `[` or `O`**, since that's how a terminal sends the arrows and other special keys. It only matters if they come within 50 ms, or while the program is busy. If they and the next characters spell such a key, they're read as that key: Escape `[` `A` is Up, and Escape `O` `M` is Enter. Otherwise Escape still closes the dialog, but the characters that were read with it are lost. They're lost too after Escape and `P`, `]` or `_`, if what follows looks like a terminal's reply.

A **better home** is a file that holds something that the result uses directly, or that uses it directly, and where it would lower the average recheck. A list has the best ten. Up to 300 results and 3,000 uses, every such file is tried. In a larger library the likeliest are tried for about a second, and the list says so if it may have missed some. It's likeliest to miss a move with hundreds of helpers. `b` spends that second on fewer results than `a` does, so it misses less.

A **split** moves part of a file to a new one. Not every split is tried, so some may be missed, and the screen says so. Up to 300 results and 3,000 uses, the first row of `s` saves at least as much as moving any one unpinned result of that file alone, and the first row of `h` at least as much as that of `s` on any file. In a larger library, only an estimate picks them.

A **pinned** result is marked ⚑, and so is its file. No move, split, strike, undo or redo takes it out of that file, and it's never carried as a helper.

To **strike** a move from the middle of the list, press `l`, choose any of its lines, and press `d`. The preview has the figures, the results that would end in another file, and the imports that would change. After Enter it's as if you had never made that move, and the others keep their order, results and destinations. `u` doesn't bring it back. A strike is refused if a later move would then make a circle, or if a pinned result would end in another file.

The chosen row runs on over several lines if its names are long, and a dialog grows with the terminal if its rows don't fit.

Beside each file, **Check** is the time for its own results. **Affects** counts the other files that import it, directly or not, and **Recheck** is the time for those and itself, one after another. The longest chain is how long a full check takes if there are enough cores. The averages at the top are over one edit to each result, and are compared with the library as it was loaded.

## The library's file
A line that isn't indented names a file. Each indented line below it has a result's name, the seconds that it takes to check, and the results that it uses. Names have no spaces, and a word that begins with `#` starts a comment.

    Data.Nat
      add_zero  0.2
      add_comm  0.8  add_zero
    Algebra.Ring
      mul_add   1.5  add_comm add_zero

With 5,000 files, 200,000 results and 2 million uses, loading takes about half a second and 130 MB, a preview about a tenth of a second, and a list of better homes about 2 seconds. Each saved move adds about 8 ms to loading, and as much to the preview of striking an earlier one. If the library is also very deep, so that most files wait on most others below them, a preview takes up to a second, a list of better homes up to 4 seconds, and a session up to about 600 MB.

## What's proved
The proofs hold for libraries of any size, but they don't rule out a panic. Drawing the screen, taking the keys, and reading and writing the two files' text are only tested.

**Loading.** If a library is accepted, it has just the files and results that its lines list, with their homes, times and uses. No two files share a name, and no two results do. This starts from lines that are already split into words, and from times that are already read as numbers.

**Every layout:**
- Each result is in exactly one file, and comes after the results that it uses in that file.
- A file imports just the other files that hold something that its results use, and no chain of imports leads back to where it began.

**Moves:**
- A move that succeeds puts the results that it was given in their destination, and leaves every other result in its file. It adds a file only if none has that name, and removes none.
- A move of results that aren't pinned is refused only if it would make a circle. The circle that comes with the refusal is real: each of its imports has a use behind it, and it leads back to where it began.
- In a preview, the first choice carries just the helpers that NOTES.md defines, and the last carries none. A choice between those two is always allowed, and carries fewer of the same helpers.
- If a move can be made with some set of its helpers, one of the choices is allowed and carries no helper outside that set. So the allowed choice with the fewest carries none that could have stayed.
- Accepting a choice moves just its results and its helpers, starting from the current layout. Accepting a refused one changes nothing. A suggested split is also one move from the current layout, and lowers the average recheck.
- Unless a pin stops it, undo gives back exactly the layout and the moves from before the last move, and redo gives back exactly what was undone. Nothing but accepting, striking, undo and redo changes them.
- Each move in the list has just the results that changed files, where each came from and what it was put below, and just the imports that were added and dropped.
- Each move in the list starts where the one before it ended, and the last ends at the current layout. That the first starts from the library as it was loaded is only tested.

**Pins:**
- While a result is pinned, nothing that's done in a session takes it out of its file: no move, helper, split, better home, strike, undo or redo.
- An undo or a redo that would move a pinned result changes neither the layout nor the moves. Nothing but pinning and unpinning changes the pins.

**Better homes.** Accepting one gives just the layout and the figures that were worked out for its preview. That layout comes of moving its result and its helpers from the current one. Finding them is only tested.

**Strikes:**
- A strike changes the file of no result but those that the struck move listed. Each of those goes back to where that move took it from, unless a later move lists it too, and then it stays where it is.
- Accepting a strike gives just the layout and the figures that were worked out for its preview, and leaves nothing to redo. Accepting a refused one changes nothing.
- The preview has just the results that would end in another file, and just the imports that would be dropped and added.
- A strike is refused only with a real circle that a later move would make, or with just the pinned results that would end in another file.
- Which moves the list has afterwards is only tested.

**Figures:**
- The count of affected files includes indirect users, each once, and the recheck time adds up those files and the edited one.
- Each of the two averages is the exact total over one edit to each result, divided in floating point by the number of results.
- The longest chain is a real chain of imports, its time is that of its files, and no chain takes longer.
- The figures that are kept with a layout are that layout's, and not an earlier one's.

**Saving:**
- A save only replaces a file that holds what this session read at its start, or has tried to write since, or found to be the same as its own list before the first change. An empty file counts as an empty list. Comments that you had added to the list before the start are replaced with it. Nothing else writes a file.
- Each time the list is saved or checked, it only counts as saved if the current list was just written, or just found on disk. That leaves out a session with no moves and no pins before its first change, where the check is only tested.
- Checking the list writes nothing until the first change, or `w`.
- This trusts the standard library's `io.update`, which can lose what another program writes in the instant before the file is replaced.

## What's checked as it runs
A slip in one of these would be a panic, and not a wrong answer.
- That loading has put each result after all that it uses.
- That a suggested split makes no circle.
- That each better home that's listed makes no circle, lowers the average recheck and moves nothing that's pinned.
- That a preview isn't opened for a pinned result.

## What's only tested
Most of these are compared with a plain model, on generated libraries of up to 40 results.
- Splitting the library's text into words, reading its times, that only a faulty library is refused, and that results keep the order that they were listed in.
- That the circle shown is a shortest one, and that the cheapest choice is highlighted first.
- That a third choice is only offered when leaving all the helpers is refused. That's compared with trying every set of helpers, on libraries of up to 14 results.
- Which splits are suggested, including that in a small library `s` does as well as any single result, and `h` as well as any `s`. A better split may exist, but the figures shown are exact.
- Which part of a split moves if one has a pin, which results `p` pins, and which pinned results a preview names.
- Which better homes are listed, in what order, and that each has the helpers that a preview would highlight. The lists are compared with the model's on libraries of up to 14 results, and the quick figures that the search goes by with those of really making each move.
- That a list says so if it may have missed some, that the estimate finds a misplaced result that's planted in a large library, and that lists open within 5 seconds at the size above, or 15 if it's very deep.
- That after a strike the other moves keep their order, results and destinations, which of them go too, and which files are left. That a refusal names the first move that would make a circle, and that `d` strikes the move of the chosen line.
- The text of the list of moves: that resuming from it gives the same layout and pins, and that following its lines by hand gives the order and the imports on the screen.
- That a file which isn't a list of moves is refused at the start, and so left alone.
- That `w` is offered just when it's needed and could save, and that the screen says so if another program has changed the list.
- That a save follows each change, that the list on disk is checked every 2 seconds and at the end, and what happens with a failing disk, a power cut, or two sessions at once.
- That keys do the same all at once as one at a time, and that Enter doesn't accept a dialog after Escape.
- That a failed save is in view on every screen, and hides no notice.
- The screen and the keys, including that the offer or the strike that's previewed is the one that Enter accepts, and that the chosen row can be read whole from 80 by 24 up, with names of up to 100 characters.
