# The Caramel Cage

A strand-drawing duel for the terminal. Two pastry cooks, Amber and Cocoa, take turns joining dots. Whoever stops a group from flexing claims its unclaimed strands, so try to leave only harmless moves. When the whole sheet is rigid, the cook with more strands wins. The computer judges rigidity by the pebble game, and after each turn lists the pieces that still hinge.

## Playing

    stet build
    tmp/main                             # you against the computer, on 7 dots
    tmp/main --dots 5 --cocoa human      # two people
    tmp/main --dots 10 --cocoa master    # a harder game
    tmp/main --amber master --seed 1     # watch two computers

Type two letters, such as `a c`, to draw a strand. You can also type `board`, `help` or `quit`. Here's the second of those games after `ab`, `bc`, `cd`, `ad`, `de` and `ac`:

```
Cocoa draws AC, and ABCD sets hard! That claims 5 strands: AB AC AD BC CD.

      A⡤⠤⠤⠤⠤⠤⠤⠤⠤⠤⠤B
      ⠘⡌⠑⠢⢄⡀      ⠈⢆
       ⠸⡀  ⠈⠑⠢⢄⡀   ⠈⢆
        ⠱⡀     ⠈⠑⠢⢄⡀⠈⢆
  E⡀     ⢣         ⠈⠑⣪C
    ⠁⠄⡀   ⢣      ⢀⡠⠔⠉
       ⠁⠂⠄⠈⢆  ⢀⠤⠒⠁
          ⠁⠊D⠊⠁

  Amber       0
  Cocoa       5: AB AC AD BC CD
  Unclaimed   1: DE
  Pieces      ABCD, DE
  Hinge at D  ABCD, DE
```

A sheet has 3 to 26 dots, though past a dozen the picture gets crowded and the lists are the better guide. Either cook can be a `human`, an `apprentice` who grabs the most strands, a `chef` who also weighs your reply, or a `master` who thinks for up to a second or two. On 7 dots, Amber can force a win.

## What's proved

These hold for every call that returns.

- The cooks alternate. Until the game is over, any new strand on the sheet is accepted, and no other. A refused move changes nothing.
- No strand is lost or drawn twice, and a claim never changes hands.
- A cook who stiffens a piece gets all its unclaimed strands, and no others.
- Drawing a strand inside a rigid piece scores nothing.
- The pebble game follows Laman's count, by which k dots need 2k - 3 independent strands to be rigid. The pieces are exactly the largest groups that are rigid by that count, and the hinges are exactly the dots that they share.

## What's only tested

- That this count matches real rigidity, which is Laman's theorem. The pieces are compared with linear algebra for all 32,768 webs on six dots, and for random ones on up to 26.
- Whole games, against the same algebra: that the pieces follow the strands drawn, and that the game ends just when the sheet is rigid.
- The computer's moves, against a search that skips nothing.
- Reading commands, adding up the scores, all that's printed, and that nothing crashes or hangs.

## The code

In src/, `pebbles` judges rigidity, `lattice` keeps the pieces, `game` has the rules and `search` is the computer cook. `command` reads a line, `report`, `picture` and `canvas` make the output, and `main` runs the game. NOTES.md has the choices that the spec left open.
