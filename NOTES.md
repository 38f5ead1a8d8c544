# Notes

## Open questions
None.

## Rules that must always hold
1. A group is called rigid exactly when its connections would hold it rigid with the dots in general position.
2. When I stiffen a group, I get all of its unclaimed strands, and no others.
3. Drawing a strand inside a piece that's already rigid scores nothing.
4. A strand that I've claimed is mine for good, and counts once.
5. We take turns, one new strand each, and a mistyped or refused move costs me nothing.
6. After each turn I'm shown every piece that still hinges, and where.
7. Asking the coach never changes the game, not even the moves that a seeded computer goes on to choose.
8. A move claims just what the coach said, and no reply claims more than its risk.
9. On up to 7 dots, if I follow every hint, I finish at least as well as the first one said, whatever the other cook does.
10. After a take-back, the game goes on just as if those strands had never been drawn, down to the moves that the computer chooses.
11. An `undo` that takes nothing back changes nothing.
12. The coach says that a move was better, or that there were no mistakes, only when it has worked that out to the end of the game.
13. If I stop a game while the computer or the review is thinking, my record has every turn played so far.

## Other rules
- Amber moves first. Nobody may pass, and a claim earns no extra turn.
- Each claimed strand is worth one point, including the one that did the stiffening. Equal scores are a tie.
- A strand that's drawn inside a rigid piece lies unclaimed until that piece grows, and is then claimed like any other.
- Strands may cross, and a crossing isn't a joint.
- A lone strand is listed as a piece, but it takes a group of three or more dots to make a claim.
- Letters may be in either case and either order, with spaces, hyphens or commas between them. A blank line shows the sheet again, `?` is `help`, and `exit` is `quit`.
- On more than 12 dots, the help ends with a blank line and `On this many dots the picture can mislead, so trust the lists under it.`, both when the game starts and when it's asked for.
- The lists under the picture wrap at 80 columns. A turn's announcement is always one line, however many strands it names.
- In a pipe or a file, as on a terminal, all that's been printed is delivered before the computer starts to choose a move, and before a hint or the review is worked out.
- Quitting, or the end of the input, prints the score with no winner and exits with 0. A bad option exits with 2, and input that can't be read with 1.
- On a color terminal, Amber's strands are yellow and Cocoa's magenta. There's no color in a pipe, or if NO_COLOR is set. As is the custom, an empty NO_COLOR counts as unset.

### Taking back
- `undo`, in either case, takes back the last strand that a person drew, and the computer's reply if there was one. That person is prompted again. Typing it again goes further back. `undo` followed by anything but blanks is a mistyped line.
- It prints `Cocoa takes back DE.` for each strand, newest first, and then shows the sheet as `board` does.
- If no strand on the sheet was drawn by a person, it prints `There's no move to take back.`, so the computer's opening move stays.
- If any of the strands that it would take back has been claimed, it takes back none of them, and prints `That would take back a claim, and claims are for good.` That goes for a claim by the computer's reply too, so it never goes back past the latest claim.
- A refused `undo` doesn't show the sheet, and the same cook is prompted again.
- A strand that was taken back may be drawn again, by either cook. `--review` leaves it out, and doesn't count it as a turn.
- The computer answers the same move in the same way as before, with or without a seed.

### The coach
- A move's *claim* is how many strands it would claim. Its *risk* is the most that the other cook could claim on the next turn, or 0 if the game would be over.
- On up to 7 dots, a move's *worth* is the mover's final score minus the other's, if both then play to make their own lead as large as possible. On more dots, it's claim minus risk.
- Among equally good moves or replies, the coach names the first alphabetically.
- `moves`, `try` and `hint` may be in either case. Each prints its answer without the sheet, and the same cook is prompted again.
- `moves` lists each strand that may be drawn once, in a row for its claim and risk, which is alphabetical and wraps like the other lists. `+0 -0` is written `Harmless`. Rows go by claim minus risk, highest first, and then by the higher claim.
- What follows `try` and a space is read and refused just as a move is. Anything but two dots there, or nothing, is a mistyped line. So is `try` with a tab or a hyphen in place of that space.
- `try` gives the move's announcement, and then that of the reply that claims most, or says that there'd be nothing to claim, or that the game would end.
- `hint` names the move of highest worth. On up to 7 dots it says who'd win with best play and by how much, and on more that it looks only two turns ahead.
- `--review` follows the game's last line, finished or not. It lists each move, by person or computer, that was worth less than the hint's, with the difference. Turns count both cooks' strands, from 1.
- On up to 7 dots, the review says that the hint's move `was better`, or if it lists nothing, `No mistakes.` On more, it says `looked better` or `No other move looked better.`, however near the end the move was.
- No answer or review takes more than a few seconds, on any sheet. The coach uses no color.
