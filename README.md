# The Caramel Cage

A strand-drawing duel for the terminal. Two pastry cooks, Amber and Cocoa, take turns joining dots. Whoever stops a group from flexing claims its unclaimed strands, so try to leave only harmless moves. When the whole sheet is rigid, the cook with more strands wins. The computer judges rigidity by the pebble game, and after each turn lists the pieces that still hinge.

## Playing

    stet build
    tmp/main                             # you against the computer, on 7 dots
    tmp/main --dots 5 --cocoa human      # two people
    tmp/main --dots 10 --cocoa master    # a harder game
    tmp/main --amber master --seed 1     # watch two computers
    tmp/main --review                    # see your mistakes when the game ends

Type two letters, such as `a c`, to draw a strand. You can also type `undo`, `board`, `help` or `quit`. Here's the second of those games after `ab`, `bc`, `cd`, `ad`, `de` and `ac`:

```
Cocoa draws AC, and ABCD sets hard! That claims 5 strands: AB AC AD BC CD.

      A⡤⠤⠤⠤⠤⠤⠤⠤⠤⠤⠤B
      ⠘⡌⠑⠢⢄⡀      ⠈⢆
       ⠸⡀  ⠈⠑⠢⢄⡀   ⠈⢆
        ⠱⡀     ⠈⠑⠢⢄⡀⠈⢆
  E⡀     ⢣         ⠈⠑⣪C
    ⠁⠄⡀   ⢣      ⢀⡠⠔⠉
       ⠁⠂⠄⠈⢆  ⢀⠤⠒⠁
          ⠁⠊D⠊⠁

  Amber       0
  Cocoa       5: AB AC AD BC CD
  Unclaimed   1: DE
  Pieces      ABCD, DE
  Hinge at D  ABCD, DE
```

A sheet has 3 to 26 dots, though past a dozen the picture gets crowded, a strand can run through another dot's letter, and the help says to trust the lists. Either cook can be a `human`, an `apprentice` who grabs the most strands, a `chef` who also weighs your reply, or a `master` who thinks for about a second, or up to three on the largest sheets.

On some sheets, moving first or second counts for more than strength. On 7 dots, Amber can force a win, and on 9, a master as Amber lost all six games that were run against a chef. So for a fair match, play twice and swap sides, as with `--amber chef --cocoa human`.

## Taking a move back

`undo` takes back the last move, and you can type it again to go further back. Against the computer, it takes back the reply and your move before it:

```
Cocoa takes back DE.
Amber takes back AB.
```

The game then goes on as if those strands had never been drawn, so the same move gets the same reply. The computer's opening move stays. Claims are for good, so `undo` is refused if your move or the reply claimed anything.

## The coach

You can ask the coach at any prompt, and it's still your turn afterward. `moves` lists what each move claims and gives away, `try AC` shows a move and the reply that claims most, and `hint` suggests a move. Here they are on 5 dots, after `ab`, `cd` and `bc`:

```
What Cocoa would claim (+), and the most that Amber could claim next (-):
  +3 -2       AC BD
  +0 -3       AE BE CE DE
  +0 -5       AD

Suppose Cocoa draws AD. Nothing stiffens.
Suppose Amber draws AC, and ABCD sets hard! That claims 5 strands: AB AC AD BC CD.

Hint: AC. With best play, Cocoa wins by 3.
```

On up to 7 dots a hint is perfect play. With `--review`, the game ends with a list of the moves, by either cook, that were worth less than the hint's. The slowest reviews that are known take a second or so.

On more than 7 dots the coach looks only two turns ahead, so a move that the hint or the review prefers can turn out worse. There the review says that a move `looked better`, and not that it `was better`.

## What's proved

The proofs are about the game's state, the answers that the coach works out, and when the output is flushed. Understanding what you type, printing the results and asking the right player each turn are only tested. So is that the program never crashes or hangs.

Here "rigid" means Laman's condition, which src/laman.stet states from the strands alone: a group of k dots is rigid if you can pick 2k - 3 of its strands so that no j of its dots, from two up, have more than 2j - 3 of the picked strands among them.

The game:
- The pieces are exactly the largest groups that the drawn strands hold rigid, whatever the order of play. The hinges are exactly the dots that they share.
- A game starts with no strands, and the cooks alternate, Amber first. Until it's over, any new strand between two of the sheet's dots is accepted, and no other.
- A refused move or a mistyped line leaves the game as it was, and the reason for a refusal is true.
- No strand is on the sheet twice, and a move never removes one. A claim is never lost and never changes hands, by a move or by `undo`.
- A cook who stiffens a piece gets all its unclaimed strands, and no others. The turn lists just those strands, and the cook's score goes up by that many.
- Drawing a strand inside a rigid piece scores nothing.
- The game is over exactly when the whole sheet is rigid. Until then, there's always a strand left to draw.
- A score is one point for each claimed strand, and the final scores add up to the number of strands drawn. The higher one wins, and equal ones tie.
- The computer only chooses legal moves, and correctly counts what each move that it tries would claim. That it picks a good one is only tested.

The coach:
- Asking the coach changes neither the game nor the random numbers that the computer uses.
- `moves` lists each legal move once, with exactly what it would claim (+) and exactly the most that a reply could claim (-).
- `try` shows what the move would really do, and the reply that claims most, taking the first alphabetically in a tie. It says that there's nothing to claim, or that the game would end, only when that's so.
- A hint is a legal move. On more than 7 dots, it's the move with the highest (+) minus (-), again the first alphabetically in a tie. On up to 7 dots, that it's the best move and names the right winner and margin is only tested, as is `--review` on any sheet.

Taking back:
- If a person's move and any reply by the computer claimed nothing, `undo` takes them back. The game, the computer's random numbers and the earlier moves that can be taken back are then just as they were before that move.
- A take-back names just the strands that went, newest first, and who drew each.
- An `undo` that's refused changes nothing.

Recording a game:
- All that's been printed is flushed before the computer starts to choose a move, and before a hint or the review is worked out. That each turn is printed, and that the flush gets it to a pipe or a file, are only tested.

## What's only tested

- That Laman's condition matches real rigidity, which is his theorem. The pieces are compared with linear algebra for all 32,768 webs on six dots, and for random ones on up to 26.
- What's printed. In random two-person games on 3 to 26 dots, every announcement, list, refusal and verdict is compared with a plain referee that uses that algebra. The picture and the wrapping of long lists are tested on examples. Every strand on every sheet is drawn, to check that the help warns wherever one can run through a third dot's letter.
- How well the computer plays: its search against one that skips nothing, how far ahead each strength looks, that a master wins as Amber on 7 dots against each of the computers, and that its search is never more than seven times as slow as in the opening.
- That hints on up to 7 dots are perfect, so that following them ends at least as well as the first one said. In every position, counting as one those that differ only in the dots' names or in who has the claimed strands, each move's worth is compared with a plain solver that uses the algebra. Hints are also followed against every line of play.
- The review, and the coach's wording. In random games on 3 to 9 dots, every answer and the review are compared with the plain referee's. In the computers' games on 3 to 12 dots, whatever the review states as a fact about the last five turns is compared with best play. The slowest known reviews are timed.
- `undo` as it's typed and printed. Random two-person games on 3 to 9 dots are compared with the plain referee, and the openings of random games against an apprentice or a chef are played again without the strands that were taken back. That the review leaves those strands out is tested on examples.
- That a game that's stopped while a master, a hint or the review is thinking has left every turn so far in a pipe or a file. test/stopped.sh stops the built program and reads its record.
- Reading commands and options, quitting, and the exit codes, including 1 for input that can't be read.
- Color on 16-color, 256-color and true-color terminals, and none in a pipe, on a dumb terminal or with NO_COLOR.
- That nothing crashes or hangs.

## What's checked at run time

The program stops with a panic, and doesn't play on, if the pebble game moves a pebble that isn't there, the computer is asked to move in a finished game, the coach is asked to judge a finished game or an illegal move, or an index or a sum is out of range. No input is known to cause that.

## The code

In src/, `pebbles` judges rigidity, `lattice` keeps the pieces, `game` has the rules, `search` is the computer cook, `duel` keeps what `undo` goes back to, and `coach` gives the advice. `command` reads a line, `report`, `picture` and `canvas` make the output, and `main` runs the game. `laman` and proofs/ are only for the claims. NOTES.md has the choices that the spec left open.
