# Reviews

## 2027-01-08, after `undo` was added

**No bug found.**

### What was tried
All of it went through the built program.
- 993 random two-person games on 3 to 26 dots, with take-backs and refused moves, against a separate referee that judges rigidity by linear algebra. Every announcement, list and verdict matched. So did `moves`, `try`, `hint` and `--review`, wherever the sheet was small enough for that referee to work them out.
- 226 whole games against the three computers, as either cook, mixing `undo` with questions to the coach and mistyped lines. With those left out, each printed just what the same game does without them, including the review.
- 81 games on 7 dots that followed every hint after a random opening. The promised margin never fell, and was always reached.
- Odd input: CR LF, no last newline, NUL, bad UTF-8, a 100 MB line, near misses of `undo` and `try`, closed input, a full disk for the output, and the program piped into itself. Also bad options and the edges of their ranges, and a real terminal with Ctrl-D, with and without NO_COLOR.
- Time: the slowest of 24 reviews of long games, on 7 and 26 dots, took 1.9 s. A master on 26 dots took about 2 s a move, and at worst 3.3 s on a busy machine.

### For the owner to decide
README.md names both of these, so they aren't counted as bugs.

1. **`undo` can't take back the slips that cost most.** It's refused once the move or the computer's reply has claimed anything. With `--seed 2`, type `ab`, `cd`, `ad` and `undo`. Cocoa answers AD with BD and claims 3 strands, and `undo` prints `That would take back a claim, and claims are for good.` The ticket asks for the reply and the move to be taken back, with no exception, while SPEC.md says that claims never change hands. The reply comes at once, so there's no moment at which such a slip can be undone. In 200 games of random moves against the default chef, `undo` was refused after 765 of 1,052 moves, though a careful player would see that less often. This is the open question in NOTES.md.
2. **On a large sheet, the picture can suggest the wrong strands.** With `--dots 26 --cocoa human`, `ac` draws a line that brushes B, and looks much like `ab` and `bc` together. The lists under it are right, but only README.md says to prefer them, and the game's help doesn't.
