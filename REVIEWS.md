# Reviews

## 2027-01-08, after `undo` was added

**No bug found.**

### What was tried
All of it went through the built program.
- 993 random two-person games on 3 to 26 dots, with take-backs and refused moves, against a separate referee that judges rigidity by linear algebra. Every announcement, list and verdict matched. So did `moves`, `try`, `hint` and `--review`, wherever the sheet was small enough for that referee to work them out.
- 226 whole games against the three computers, as either cook, mixing `undo` with questions to the coach and mistyped lines. With those left out, each printed just what the same game does without them, including the review.
- 81 games on 7 dots that followed every hint after a random opening. The promised margin never fell, and was always reached.
- Odd input: CR LF, no last newline, NUL, bad UTF-8, a 100 MB line, near misses of `undo` and `try`, closed input, a full disk for the output, and the program piped into itself. Also bad options and the edges of their ranges, and a real terminal with Ctrl-D, with and without NO_COLOR.
- Time: the slowest of 24 reviews of long games, on 7 and 26 dots, took 1.9 s. A master on 26 dots took about 2 s a move, and at worst 3.3 s on a busy machine.

### For the owner to decide
README.md names both of these, so they aren't counted as bugs.

1. **`undo` can't take back the slips that cost most.** It's refused once the move or the computer's reply has claimed anything. With `--seed 2`, type `ab`, `cd`, `ad` and `undo`. Cocoa answers AD with BD and claims 3 strands, and `undo` prints `That would take back a claim, and claims are for good.` The ticket asks for the reply and the move to be taken back, with no exception, while SPEC.md says that claims never change hands. The reply comes at once, so there's no moment at which such a slip can be undone. In 200 games of random moves against the default chef, `undo` was refused after 765 of 1,052 moves, though a careful player would see that less often. This is the open question in NOTES.md.
2. **On a large sheet, the picture can suggest the wrong strands.** With `--dots 26 --cocoa human`, `ac` draws a line that brushes B, and looks much like `ab` and `bc` together. The lists under it are right, but only README.md says to prefer them, and the game's help doesn't.

## 2027-01-08, a second look, where the first didn't go

**No bug found.** The two choices above still stand.

### What was tried
All of it went through the built program.
- The computers' moves. In 240 games on 3 to 10 dots, each of 2,776 moves by an apprentice or a chef was one of the best by its own rule, according to a new linear-algebra referee. In 200 games on 4 to 7 dots, as either cook, `--review` found no mistake by a master. That referee also agreed with the final scores of 76 games between a master and a chef on 8 to 26 dots.
- Fishing for a weaker reply without a seed, in 200 games on 5 to 26 dots that took moves back, tried others and came back. All 569 repeated moves got the same answer. 200,000 take-backs in one game took 2.3 s and under 20 MB.
- The picture of every single strand on every size of sheet. Each lies between its own two dots, hides no letter, fits in 80 columns and is gone after `undo`. None runs through a third letter on up to 12 dots.
- 40 games on a color terminal, on up to 26 dots. But for the color, each printed just what it does in a pipe, and only announcements passed 80 columns.
- A resize, a stop and resume, Ctrl-C while a master thinks, a terminal that hangs up, non-blocking input and output, a slow reader, and lines that arrive in pieces. Also a byte-order mark, pasted output, and words such as `ok` and `no`, which on 26 dots draw KO and NO.
- A search for slow reviews, over about 1,700 games on 7 and 26 dots. The slowest took 2.1 s.
- The given cases. All of the ticket's 15 match, and the 8 older ones differ only by the help's line for `undo`.

### For the owner to decide
None of these breaks a stated rule.

1. **On more than 7 dots, the review can call the better move a mistake.** `--dots 8 --amber master --seed 0 --review` prints `Turn 13: Amber drew AD, but AE was better by 3.` With best play from there, by a separate solver, AD loses by 3 and AE by 5. The heading does say that it looks only two turns ahead, but an ending this short could be judged exactly.
2. **On some sheets, the seat counts for more than the strength.** Between two chefs, the same cook won every game on each size that was tried: Cocoa on 8, 9 and 12 dots, and Amber on 10, 14, 18 and 26. A master did better than a chef in the losing seat on average, but as Amber on 9 dots it still lost all 40 games to a chef, and as Cocoa on 14 it lost 19 of 20. README.md mentions such an edge only for 7 dots.
3. **In a pipe or a file, the output lags while the computer thinks.** `--dots 12 --amber master --cocoa master --seed 1`, read through a pipe, printed nothing for 3 s, and then up to five turns at a time. Ctrl-C loses the turns that are held back. Prompts aren't held back, and a terminal shows each move at once.
