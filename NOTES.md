# Notes

## Rules that must always hold
1. A group is called rigid exactly when its connections would hold it rigid with the dots in general position.
2. When I stiffen a group, I get all of its unclaimed strands, and no others.
3. Drawing a strand inside a piece that's already rigid scores nothing.
4. A strand that I've claimed is mine for good, and counts once.
5. We take turns, one new strand each, and a mistyped or refused move costs me nothing.
6. After each turn I'm shown every piece that still hinges, and where.
7. Asking the coach never changes the game, not even the moves that a seeded computer goes on to choose.
8. A move claims just what the coach said it would, and no reply claims more than the coach said one could.
9. On up to 7 dots, if I follow every hint, I finish at least as well as the first one said, whatever the other cook does.
10. After a take-back, the game goes on just as if those strands had never been drawn. Either cook may draw them again, the review neither lists nor counts them, and the computer chooses the same moves, with or without a seed.
11. An `undo` that takes nothing back changes nothing.
12. The coach says that a move `was better`, or that there were `No mistakes.`, only when it has worked that out to the end of the game, as it does on up to 7 dots. On more, it says `looked better` or `No other move looked better.`, however near the end the move was.
13. If I stop a game while the computer, a hint or the review is thinking, my record has all that's been printed, and so every turn played, in a pipe or a file as on a terminal.

## Other rules
These are the ones that neither SPEC.md nor README.md gives.

### Playing
- Nobody may pass, and a claim earns no extra turn.
- A strand that's drawn inside a rigid piece lies unclaimed until that piece grows, and is then claimed like any other.
- Strands may cross, and a crossing isn't a joint.

### Typing and printing
- Commands and letters may be in either case. A strand's letters may be in either order, with spaces, hyphens or commas between them.
- A blank line shows the sheet again, `?` is `help`, and `exit` is `quit`.
- On more than 12 dots, the help ends with a blank line and `On this many dots the picture can mislead, so trust the lists under it.`, both when the game starts and when it's asked for.
- The lists under the picture and the rows of `moves` wrap at 80 columns. A turn's announcement is always one line, however many strands it names.
- Quitting, or the end of the input, prints the score with no winner and exits with 0. A bad option exits with 2, and input that can't be read with 1.
- On a color terminal, Amber's strands are yellow and Cocoa's magenta, and the coach uses no color. There's no color in a pipe, or if NO_COLOR is set. As is the custom, an empty NO_COLOR counts as unset.

### Taking back
- `undo` followed by anything but blanks is a mistyped line.
- After a take-back, the sheet is shown as by `board`, and the person whose strand went is prompted again.
- A refused `undo` prints one line, without the sheet, and the same cook is prompted again. The line is `There's no move to take back.` if no strand on the sheet was drawn by a person, and `That would take back a claim, and claims are for good.` if any strand that would go has been claimed.

### The coach
- The coach's answers come without the sheet. No answer or review takes more than a few seconds, on any sheet.
- `moves` has one alphabetical row for each pair of (+) and (-). The (-) is 0 if the move would end the game, and `+0 -0` is written `Harmless`. Rows go by (+) minus (-), highest first, and then by the higher (+).
- What follows `try` and a space is read and refused just as a move is. Anything but two dots there, or nothing, is a mistyped line. So is `try` with a tab or a hyphen in place of that space.
- On up to 7 dots, a move's *worth* is the mover's final score minus the other's, if both then play to make their own lead as large as possible. On more dots, it's (+) minus (-).
- `hint` names the move of highest worth, and the first alphabetically in a tie. On more than 7 dots, it says that it looks only two turns ahead, and names no winner.
- `--review` follows the game's last line, finished or not. It lists each move, by person or computer, that was worth less than the hint's, with the difference. Turns count both cooks' strands, from 1.
