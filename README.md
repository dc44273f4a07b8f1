# Homes for Lemmas
An outline of a proof library's files, in the terminal. Move a result to another file, and the imports are derived again, with how much less has to be rechecked after an edit. It offers to carry helpers along, refuses a move that would make a circle of imports, suggests where to split heavy files, and saves a list of moves for you to make in the real library.

    stet build
    tmp/main examples/maths.txt moves.txt

The first file is the library, which is never changed. The second is the list of moves. It's saved after every change, and the next session carries on from it.

To try it, press `c` to see the longest chain of waiting. Three lines down, Analysis.Limits is waited for "only for sq_nonneg". Press Enter there, then `m`, type `Algebra.Squares`, and press Enter twice. The chain falls from 5m24s to 3m41s.

| Key | What it does |
|-|-|
| Up, Down, Enter, Left, Right | Choose a row, and open or close a file |
| Tab | Go into the details, where Enter jumps to the file or result on a line |
| `m` | Move the result to another file or a new one, after a preview |
| `s`, `h` | Suggest splits of this file, or of the heaviest files in the library |
| `c` | Show the longest chain, with the reason for each import |
| `/` | Find a file or a result |
| `l` | Show the list of moves |
| `u`, `r`, `q` | Undo, redo, quit |

Beside each file, **Check** is the time for its own results. **Affects** counts the other files that import it, directly or not, and **Recheck** is the time for those and itself, one after another. The longest chain is how long a full check takes if there are enough cores. The averages at the top are over one edit to each result, and are compared with the library as it was loaded.

## The library's file
A line that isn't indented names a file. Each indented line below it has a result's name, the seconds that it takes to check, and the results that it uses. Names have no spaces, and a word that begins with `#` starts a comment.

    Data.Nat
      add_zero  0.2
      add_comm  0.8  add_zero
    Algebra.Ring
      mul_add   1.5  add_comm add_zero

With 5,000 files, 200,000 results and 2 million uses, loading takes about half a second and 130 MB, and a preview about a tenth of a second. Each saved move adds about 8 ms to loading.

## What's proved
For every layout that the program can hold:
- Each result is in exactly one file, and comes after the results that it uses in that file.
- A file imports just the other files that hold something that its results use, and no chain of imports leads back to where it began.
- A move that succeeds puts the results that it was given in their destination, and leaves every other result in its file.
- The count of affected files includes indirect users, each once, and the recheck time adds up those files and the edited one.
- The longest chain is a real chain of imports, its time is that of its files, and no chain takes longer.
- The figures that are kept with a layout are that layout's, and not an earlier one's.

## What's only tested
- That a move is refused only if it would make a circle, and that the circle shown is real. These, the averages, undo and the savings of splits are compared with a plain model on generated libraries. That each import in a circle has a use behind it is also checked whenever one is shown.
- Which helpers are offered, and which splits are suggested. Splits are found by an estimate, so a better one may exist, but the figures shown for them are exact.
- Reading the library, and saving and resuming the list of moves, including with a failing disk and with two sessions at once.
- The screen and the keys, including that the move that's made is the one that was previewed.
