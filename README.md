# Homes for Lemmas
In a library of computer-checked proofs, one small result in the wrong file can make hundreds of files wait on it. This terminal program helps a maintainer find such results and try better places for them. When you move a result, it works out the imports again and shows how much less has to be rechecked after an edit. It refuses a move that would make files import each other.

It never changes your library. It saves a list of moves, which you then make in the real library by hand.

## A first move
Build the program, and start it on the example library. The second file is where the list of moves will be saved.

    stet build
    tmp/main examples/maths.txt moves.txt

1. Press `c` to see the longest chain of files that wait for each other.
2. Press Down three times. Analysis.Limits is waited for "only for sq_nonneg". Press Enter to go to that result.
3. Press `m`, type `Algebra.Squares`, and press Enter. A preview offers to carry one *helper* along, which is a result that sq_nonneg uses and can't well leave behind.
4. Press Enter again to make the move. The top of the screen now says:

       Longest chain of waiting    5m24s →   3m41s  −32%
       Recheck per edit, average   5m29s →   4m44s  −14%
       Files affected, average       7.8 →     7.3  −7.0%

Press `q` to quit. moves.txt now says where to put each result, and which imports to change:

    # Make these moves in order. Saving again replaces any comments that you add.

    move to Algebra.Squares  # a new file
      mul_self_nonneg from Analysis.Limits  # at the top
      sq_nonneg from Analysis.Limits  # below mul_self_nonneg
      # drop: Analysis.Limits imports Algebra.Group
      # drop: Analysis.Limits imports Algebra.Ring
      # drop: Algebra.Polynomial imports Analysis.Limits
      # drop: LinearAlgebra.Inner imports Analysis.Limits
      # drop: NumberTheory.Squares imports Analysis.Limits
      # add: Analysis.Limits imports Algebra.Squares
      # add: Algebra.Polynomial imports Algebra.Squares
      # add: LinearAlgebra.Inner imports Algebra.Squares
      # add: NumberTheory.Squares imports Algebra.Squares
      # add: Algebra.Squares imports Algebra.Group
      # add: Algebra.Squares imports Algebra.Ring
      # add: Algebra.Squares imports Algebra.Order

Run the same command again to carry on. This time press `a`, and the program will find misplaced results for you.

## The figures
An edit to any result rechecks its whole file, and every file that imports that one, directly or not. The outline has three figures beside each file:
- **Check** is the time for the file's own results.
- **Affects** counts the other files that import it, directly or not.
- **Recheck** is the time for those files and itself, one after another.

At the top, the **longest chain** is how long a full check takes if there are enough cores. The two **averages** are over one edit to each result. All three are compared with the library as it was loaded.

## The library's file
A line that isn't indented names a file. Each indented line below it has a result's name, the seconds that it takes to check, and the results that it uses. Names have no spaces, and a word that begins with `#` starts a comment.

    Data.Nat
      add_zero  0.2
      add_comm  0.8  add_zero
    Algebra.Ring
      mul_add   1.5  add_comm add_zero

## Keys
| Key | What it does |
|-|-|
| Up, Down | Choose a row |
| Enter, Space | Open or close a file in the outline. Right only opens it, and Left only closes it |
| Tab | Go into the details, where Enter jumps to the file or result on a line. In a dialog, go into the preview to scroll it |
| Enter, in a dialog | Accept the chosen row |
| Escape | Close a dialog, and go back to the one before it |
| `/` | Find a file or a result |
| `c` | Show the longest chain, with the reason for each import |
| `m` | Move the result to another file or a new one, after a preview |
| `a` | List the best homes in the whole library |
| `b` | List the result's better homes, or the best home of each result in the file |
| `s`, `h` | Suggest splits of this file, or of the heaviest files in the library |
| `n` | In a list of splits, name the new file, or choose another destination |
| `p` | Pin or unpin the result, or all those in the file. In a list of better homes, pin that row's result |
| `l` | Show the list of moves and pins |
| `d` | In that list, strike the move on the chosen line, after a preview |
| `w` | Save that list, if the screen says that the one on disk differs |
| `u`, `r` | Undo or redo a move |
| `q` | Quit |

## Suggestions, pins and strikes
A **better home** is a file that holds something that the result uses directly, or that uses it directly, and where it would lower the average recheck. A list has the best ten. Up to 300 results and 3,000 uses, every such file is tried. In a larger library the likeliest are tried for about a second, and the list says so if it may have missed some. It's likeliest to miss a move with hundreds of helpers. `b` spends that second on fewer results than `a` does, so it misses less.

A **split** moves part of a file to a new one. Not every split is tried, so some may be missed, and the screen says so. Up to 300 results and 3,000 uses, the first row of `s` saves at least as much as moving any one unpinned result of that file alone, and the first row of `h` saves at least as much as that of `s` on any file. In a larger library, only an estimate picks them.

A **pinned** result is marked ⚑, and so is its file. No move, split, strike, undo or redo takes it out of that file, and it's never carried as a helper.

To **strike** a move from the middle of the list, press `l`, choose any of its lines, and press `d`. The preview has the figures, the results that would end in another file, and the imports that would change. After Enter it's as if you had never made that move, and the others keep their order, results and destinations. `u` doesn't bring it back. A strike is refused if a later move would then make a circle, or if a pinned result would end in another file.

## The list of moves
The list also has your pins. It's saved after every change, and the next session carries on from it. Comments that you add below its first line are lost at the next save. Once you've made the moves for real, start a new list.

Undo reaches into earlier sessions' moves, but redo lasts for one session. So moves that you leave undone are lost when you quit, and the program doesn't ask first.

If the library has changed since the list was saved, the places and imports in the list may be out of date. The screen then says that the list differs, and `w` saves the new one. **A destination that the library has since renamed comes back as a new file** with the old name, and that's the only warning of it, so look through `l` first.

The program looks at the list on disk every 2 seconds, and when you quit. If another program has changed it, the screen says so, and the file is left alone.

## Limits
**Speed.** With 5,000 files, 200,000 results and 2 million uses, it takes about this long. In a very deep library, most files wait on most of the others below them.

| | Usually | In a very deep library |
|-|-|-|
| Loading | half a second, and 130 MB | a second, and up to 600 MB in a session |
| A preview | a tenth of a second | up to a second |
| A list of better homes | 2 seconds | 4 seconds |
| Each saved move, when loading or previewing the strike of an earlier one | 8 ms | 16 to 28 ms |

**Escape followed by `[` or `O`.** Keys do the same however fast they come, even during a search, and there are no Alt keys. This is the one exception, since it's how a terminal sends the arrows and other special keys. It only matters if they come within 50 ms, or while the program is busy. If they and the next characters spell such a key, they're read as that key: Escape `[` `A` is Up, and Escape `O` `M` is Enter. Otherwise Escape still closes the dialog, but the characters that were read with it are lost. They're lost too after Escape and `P`, `]` or `_`, if what follows looks like a terminal's reply.

NOTES.md has the finer rules.

## What's proved, and what's only tested
In short, the imports, the figures and the effect of each move, pin and strike are proved, and so is what a save may replace. The search for suggestions, the screen, the keys and the text of the two files are only tested.

The proofs hold for libraries of any size, but they don't rule out a panic. Most of the tests compare the program with a plain model, on generated libraries of up to 40 results.

### Loading
Proved, from lines that are already split into words and times that are already numbers:
- A library that's accepted has just the files and results that its lines list, with their homes, times and uses.
- No two files share a name, and no two results do.

Only tested:
- The text is split into words, and its times are read, correctly.
- Only a faulty library is refused, and results keep the order that they were listed in.

### Imports and figures
Proved:
- Each result is in exactly one file, and comes after the results that it uses in that file.
- A file imports just the other files that hold something that its results use, and no chain of imports leads back to where it began.
- The count of affected files includes indirect users, each once. The recheck time adds up those files and the edited one.
- Each average is the exact total over one edit to each result, divided in floating point by the number of results.
- The longest chain is a real chain of imports, its time is that of its files, and no chain takes longer.
- The figures that are kept with a layout are that layout's, and not an earlier one's.

### Moves
Proved:
- A move puts the results that it was given in their destination, and leaves every other result in its file. It adds a file only if none has that name, and removes none.
- A move of results that aren't pinned is refused only if it would make a circle. The circle that comes with the refusal is real: each of its imports has a use behind it, and it leads back to where it began.
- A preview's first choice carries just the helpers that NOTES.md defines, and its last carries none. A choice between those is always allowed, and carries fewer of the same helpers.
- If a move can be made with some set of its helpers, an allowed choice carries no helper outside that set. So the allowed choice with the fewest carries none that could have stayed.
- Accepting a choice moves just its results and its helpers, from the current layout. Accepting a refused one changes nothing.
- Unless a pin stops it, undo gives back exactly the layout and the moves from before the last move, and redo gives back exactly what was undone. Nothing but accepting, striking, undo and redo changes them.
- Each move in the list has just the results that changed files, where each came from and what it was put below, and just the imports that were added and dropped.
- Each move in the list starts where the one before it ended, and the last ends at the current layout.

Only tested:
- The list's first move starts from the library as it was loaded.
- The circle that's shown is a shortest one, and the cheapest choice is highlighted first.
- A third choice is only offered when leaving all the helpers is refused. This is compared with trying every set of helpers, on libraries of up to 14 results.

### Splits and better homes
Proved:
- A suggested split is one move from the current layout, and lowers the average recheck.
- Accepting a better home gives just the layout and the figures that were worked out for its preview. That layout comes of moving its result and its helpers from the current one.

Only tested:
- The splits are those that this page and NOTES.md describe, including the promise about small libraries and which part moves if one has a pin.
- A list has the right better homes, in the right order, each with the helpers that a preview would highlight. The lists are compared with the model's on libraries of up to 14 results.
- The quick figures that the search goes by are those of really making each move, and its estimate finds a misplaced result that's planted in a large library.
- A list says so if it may have missed some. It opens within 5 seconds at the size above, or 15 if the library is very deep.

### Pins
Proved:
- While a result is pinned, nothing that's done in a session takes it out of its file.
- An undo or a redo that would move a pinned result changes neither the layout nor the moves.
- Nothing but pinning and unpinning changes the pins.

Only tested:
- `p` pins the right results, and a preview names the pinned results that it doesn't carry.

### Strikes
Proved:
- A strike changes the file of no result but those that the struck move listed. Each of those goes back to where that move took it from, unless a later move lists it too, and then it stays where it is.
- Accepting a strike gives just the layout and the figures that were worked out for its preview, and leaves nothing to redo. Accepting a refused one changes nothing.
- The preview has just the results that would end in another file, and just the imports that would be dropped and added.
- A strike is refused only with a real circle that a later move would make, or with just the pinned results that would end in another file.

Only tested:
- Afterwards the right moves and files are left, and the moves keep their order, results and destinations.
- A refusal names the first move that would make a circle, and `d` strikes the move of the chosen line.

### Saving
These proofs trust the standard library's `io.update`, which can lose what another program writes in the instant before the file is replaced.

Proved:
- A save only replaces a file that holds what this session read at its start, or has tried to write since, or found to be the same as its own list before the first change. An empty file counts as an empty list. Nothing else writes a file.
- Each time the list is saved or checked, it only counts as saved if the current list was just written, or just found on disk. This leaves out a session with no moves and no pins before its first change, where the check is only tested.
- Checking the list writes nothing until the first change, or `w`.

Only tested:
- Resuming from a list gives the same layout and pins, and following its lines by hand gives the order and the imports on the screen.
- A file that isn't a list of moves is refused at the start, and so left alone.
- A save follows each change, and the list on disk is checked every 2 seconds and at the end.
- `w` is offered just when it's needed and could save, and the screen says so if another program has changed the list.
- The list stays whole with a failing disk or a power cut. If two sessions save at once, one succeeds and the other is told.

### The screen and the keys
All of this is only tested:
- The offer or the strike that's previewed is the one that Enter accepts.
- Keys do the same all at once as one at a time, and Enter doesn't accept a dialog after Escape.
- A failed save is in view on every screen, and hides no notice.
- The chosen row can be read whole from 80 by 24 up, with names of up to 100 characters.

### Checked as the program runs
These are checked every time, so a slip would be a panic and not a wrong answer:
- Loading has put each result after all that it uses.
- A suggested split makes no circle.
- A better home that's listed makes no circle, lowers the average recheck and moves nothing that's pinned.
- A preview isn't opened for a pinned result.
