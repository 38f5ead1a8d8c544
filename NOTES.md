# Notes

## Open questions
- **Can a strand that was drawn inside a rigid piece be claimed later?** The spec says that it "scores nothing", and also that whoever stiffens a group "claims its unclaimed strands". Here, drawing it scores nothing, and it lies unclaimed until its piece is stiffened into a larger one. It then counts like any other strand. The other reading is that it never counts, and that can change the winner: on 6 dots, `AE DE BF EF CE AC AD CF AF CD BE` is 6 to 5 for Amber here, and would be 5 to 4 for Cocoa.
- **May strands cross?** Here they may, and a crossing isn't a joint, since rigidity is judged from the connections alone.
- **When does the game end?** Here it ends when all the dots are one rigid piece, since nothing can score after that.
- **May the picture be ambiguous on a large sheet?** Here it may, past a dozen dots. On 13, the strand HJ runs through the letter I, and looks much like HI and IJ. The lists are exact. The other choices are no picture on those sheets, or one that's wider than 80 columns.

## Rules that must always hold
1. A group is called rigid exactly when its connections would hold it rigid with the dots in general position.
2. When I stiffen a group, I get all of its unclaimed strands, and no others.
3. Drawing a strand inside a piece that's already rigid scores nothing.
4. A strand that I've claimed is mine for good, and counts once.
5. We take turns, one new strand each, and a mistyped or refused move costs me nothing.
6. After each turn I'm shown every piece that still hinges, and where.

## Other rules
- Amber moves first. Nobody may pass or take back a move, and a claim earns no extra turn.
- Each claimed strand is worth one point, including the one that did the stiffening. Equal scores are a tie.
- A lone strand is listed as a piece, but it takes a group of three or more dots to make a claim.
- Letters may be in either case and either order, with spaces, hyphens or commas between them. A blank line shows the sheet again, `?` is `help`, and `exit` is `quit`.
- The lists under the picture wrap at 80 columns. A turn's announcement is always one line, however many strands it names.
- Quitting, or the end of the input, prints the score with no winner and exits with 0. A bad option exits with 2, and input that can't be read with 1.
- On a color terminal, Amber's strands are yellow and Cocoa's magenta. There's no color in a pipe, or if NO_COLOR is set. As is the custom, an empty NO_COLOR counts as unset.
