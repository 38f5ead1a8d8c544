# The Caramel Cage

The Caramel Cage is a game for two that you play in a terminal, against the computer or another person. Two pastry cooks, Amber and Cocoa, take turns joining dots on a sheet with straight strands of caramel, and score by making the web rigid.

## The rules

Think of the strands as stiff rods that can swing around the dots. A triangle keeps its shape, but a four-sided frame wobbles until it gets a diagonal.

- A *group* is any set of dots. It's *rigid* if its strands stop it from flexing. Only the connections count, and not where the dots lie in the picture.
- A *piece* is a rigid group that isn't part of a larger one. A lone strand is a piece too, but it takes three or more dots to score.
- A *hinge* is a dot that two or more pieces share.

Amber moves first, and on each turn a cook draws one new strand. If your strand stops a group from flexing, you *claim* all of that group's unclaimed strands, including the new one. Each is worth a point, and is yours for good, so try to leave your rival only harmless moves. The game ends when the whole sheet is rigid. The cook with more points wins, and equal scores are a tie.

## Playing

Build the program and start it. You'll play Amber against the computer, on 7 dots.

```sh
stet build
tmp/main
```

On your turn, type two letters, such as `a c`, and press Enter to join those dots. You can also type `board` to see the sheet again, `help` for the rules, or `quit` to leave.

This command types six moves for two people, and shows the end of what the game prints:

```sh
printf '%s\n' ab bc cd ad de ac | tmp/main --dots 5 --cocoa human | tail -n 19
```
```
Cocoa draws AC, and ABCD sets hard! That claims 5 strands: AB AC AD BC CD.

      A⡤⠤⠤⠤⠤⠤⠤⠤⠤⠤⠤B
      ⠘⡌⠑⠢⢄⡀      ⠈⢆
       ⠸⡀  ⠈⠑⠢⢄⡀   ⠈⢆
        ⠱⡀     ⠈⠑⠢⢄⡀⠈⢆
  E⡀     ⢣         ⠈⠑⣪C
    ⠁⠄⡀   ⢣      ⢀⡠⠔⠉
       ⠁⠂⠄⠈⢆  ⢀⠤⠒⠁
          ⠁⠊D⠊⠁

  Amber       0
  Cocoa       5: AB AC AD BC CD
  Unclaimed   1: DE
  Pieces      ABCD, DE
  Hinge at D  ABCD, DE

Amber, join two dots from A to E:
The cage is left unfinished: Amber 0, Cocoa 5.
```

The first four moves made a frame, and Cocoa's diagonal stiffened it. DE is dotted because it's unclaimed, and it can still swing around the hinge at D. The game is left unfinished because the input ran out.

### Options

| Option | What it does |
|-|-|
| `--dots 10` or `-n 10` | It sets the number of dots, from 3 to 26. |
| `--amber chef`, `--cocoa human` | They say who plays each cook. Otherwise Amber is a `human`, and Cocoa is a `chef`. |
| `--seed 1` | It makes the computer's choices repeatable. |
| `--review` | It ends the game with the coach's review. |

The computer has three strengths. An `apprentice` grabs the most strands, and a `chef` also weighs your reply. A `master` thinks for about a second, or up to three on the largest sheets.

On some sheets, moving first or second counts for more than strength. On 7 dots, Amber can force a win, and on 9, a master as Amber lost all six games that were run against a chef. So for a fair match, play twice and swap sides, as with `--amber chef --cocoa human`.

On more than 12 dots, the picture gets crowded and a strand can run through another dot's letter, so trust the lists under it.

### Taking a move back

Type `undo` to take back the last move, and type it again to go further back. Against the computer, it takes back the reply and your move before it:

```sh
printf '%s\n' ab undo | tmp/main --seed 1 | grep 'takes back'
```
```
Cocoa takes back DE.
Amber takes back AB.
```

The game then goes on as if those strands had never been drawn, so the same move gets the same reply. The computer's opening move stays. Claims are for good, so `undo` is refused if your move or the reply claimed anything.

### Asking the coach

You can ask the coach at any prompt, and it's still your turn afterward.

- `moves` lists what each move would claim (+), and the most that a reply could claim (-).
- `try AD` shows what that move would do, and the reply that claims most, which in a tie is the first alphabetically. If there would be nothing to claim, or the game would end, it says so.
- `hint` suggests a move.

```sh
printf '%s\n' ab cd bc moves 'try ad' hint | tmp/main --dots 5 --cocoa human | tail -n 12
```
```
Cocoa, join two dots from A to E:
What Cocoa would claim (+), and the most that Amber could claim next (-):
  +3 -2       AC BD
  +0 -3       AE BE CE DE
  +0 -5       AD
Cocoa, join two dots from A to E:
Suppose Cocoa draws AD. Nothing stiffens.
Suppose Amber draws AC, and ABCD sets hard! That claims 5 strands: AB AC AD BC CD.
Cocoa, join two dots from A to E:
Hint: AC. With best play, Cocoa wins by 3.
Cocoa, join two dots from A to E:
The cage is left unfinished: Amber 0, Cocoa 0.
```

With `--review`, the game ends with a list of the moves, by either cook, that the coach rates below its hint.

On up to 7 dots, a hint is perfect play. On more, the coach looks only two turns ahead, so a move that the hint or the review prefers can turn out worse.

## What's proved

The proofs cover the game's state and the answers that the program works out, but not how it reads or prints them. In them, "rigid" means Laman's condition, a rule for counting strands that src/laman.stet states.

- **Pieces.** The pieces are exactly the largest rigid groups, and the hinges are exactly the dots that they share.
- **Turns.** The cooks alternate, Amber first. Any new strand on the sheet is accepted until the game ends, and no other. A refused move or a mistyped line changes nothing, and the reason for refusing a move is true.
- **Claims.** A cook who stiffens a piece gets just its unclaimed strands, for a point each. A strand inside a rigid piece scores nothing. No claim is lost or changes hands, even by `undo`.
- **The end.** The game ends exactly when the whole sheet is rigid, and until then there's a move to make. Each strand then counts once, and the higher score wins.
- **The computer.** It chooses only legal moves, and correctly counts what each one that it tries would claim.
- **The coach.** Asking it changes neither the game nor the computer's random numbers. The answers to `moves` and `try` are exact. A hint is legal, and on more than 7 dots it's the first move alphabetically with the highest (+) minus (-).
- **Taking back.** If a move and any reply claimed nothing, `undo` restores the game and the computer's random numbers, and names just the strands that went. A refused `undo` changes nothing.
- **Output.** All that's been printed is flushed before the computer, a hint or the review starts to think.

## What's only tested

- **Real rigidity.** Laman's theorem isn't proved here. The pieces are compared with linear algebra for every web on six dots, and for random ones on up to 26.
- **Reading and printing.** What's said in random two-person games is compared with a separate, plain referee. Commands, options, exit codes, the picture, color and asking the right player are tested on examples.
- **How well the computer plays.** Its search is compared with one that skips nothing, and is timed.
- **Hints on up to 7 dots.** The best move, the winner and the margin are compared with a plain solver's in every kind of position.
- **The review.** It's compared with the plain referee's on up to 9 dots, and the slowest known reviews are timed.
- **The record of a stopped game.** A script stops the program while it thinks, and finds every turn in a pipe or a file.
- **Crashes and hangs.** No input is known to cause one. Some of the program's assumptions, such as that an index is in range, are checked as it runs, and it stops with a panic if one fails.

To run all the checks, use `stet prove --thorough` and then `stet test --thorough --scripts`.

## The code

In src/, `pebbles` judges rigidity by the pebble game algorithm, `lattice` keeps the pieces, and `game` has the rules. `search` is the computer cook, `duel` keeps what `undo` goes back to, and `coach` gives the advice, with its parts in coach/. `command` reads a line, `report`, `picture` and `canvas` make the output, and `main` runs the game. `laman`, proofs/ and coach/terms.stet are only for the proofs.

A module's tests are beside it. Those in src/scenes/ run the whole program on a simulated machine, with a file for each subject, and the scripts in test/ check speed and the built program. NOTES.md has the rules that must always hold, and the finer ones that this page leaves out.
