# Notes

## Rules that must always hold
1. Nobody gets a rematch while a complete pairing without one exists. If none exists, the desk says so before I confirm.
2. Every active player appears exactly once in a round, on a board, with the bye or away, and nobody else does.
3. Nobody gets a second bye while someone else could take a first.
4. A result that the screen shows is already saved.
5. Correcting an old result updates the standings, and never changes who played whom.
6. The reasons that the desk gives for a pairing are the ones it had at the time.
7. At 80 by 24 or larger, I can read in full every name of up to 40 columns on the boards and in the standings.
8. A result key acts on the board that's shown as selected, however many lines it takes.
9. A pasted list is added whole or not at all, even if the desk is killed or the save fails.
10. A forfeited game never counts as played, for rematches, sides or tiebreaks. Changing a result to or from a forfeit never alters a confirmed round's pairing or its reasons.
11. Taking back a round never loses a result.
12. The desk never puts a player over the side limit when it could have avoided it without breaking rule 1 or 3. When it can't, it puts as few over as it can.
13. Before I confirm a round, I'm told of everyone whom it puts over the side limit.
14. Nothing that I type in "Add players" acts as a command until I leave it with Esc. Ctrl-C still quits.
15. When a changed file costs the open desk a result, I'm told which result it was.
16. I'm told whenever a result that I enter, correct or clear makes a later confirmed board with no result a rematch, or puts one of its players over the side limit.

## Other rules

### Pairing
- **When.** Pairing needs at least two active players who aren't away, and there's no set number of rounds. A game with no result doesn't hold it up. That game scores nothing yet, but counts as a meeting and a side.
- **Rematches and byes.** A repeated bye that avoids a rematch is explained before the round is confirmed. Once a rematch is certain, the bye rule has no exception. It goes on past the second bye: nobody gets a third while someone else could take a second.
- **The side limit.** A seat puts a player over it if their last two games were both on that side, or if they've had at least two more games on it than on the other. A bye, a forfeit or a round away is skipped, and doesn't break a run, and the bye puts nobody over. It goes by the results as they stand when the round is confirmed. A round from before the desk had the limit counts toward it, but its own reasons never mention it.
- **Swaps.** A swap exchanges two seats, and doesn't choose sides again. One that breaks rule 1 or 3 is still shown, since it may be a step toward a good pairing. Swaps may move or add rematches once one is certain, and may put players over the side limit. The desk says how many more of each there are than in its own pairing, and otherwise how many it couldn't avoid putting over.
- **Warnings.** After those on rematches, byes and missing results, the desk counts and names the players over the side limit, in the order of their seats. It then names those to be paired who were absent for a forfeit in the round before, which doesn't stop the round being confirmed. If they don't all fit, Page Down scrolls the question.
- **A waiting round** is paired afresh, without its swaps, after a new result, a latecomer or a pasted list, a withdrawal or a change in who's away. It's dropped if fewer than two players are left to pair, or if the file now has another number of rounds. The desk says so each time.
- **"Why"** judges a swap with the better sides on the boards that it changes: those that put fewer over the side limit, and then those with the lower penalty. A change in rematches, repeated byes or players over the limit is given as the reason before any penalty. Of several, it's the first in the guide, except that a rematch is given in place of the limit when both point the same way. A swap that only trades one rematch for another says so, with its figure.
- **"If you change sides too"** ends a count, a saving or a tie under "why", in a round of any age, when only exchanging the two seats wouldn't give it, or would put more players over the side limit. It never ends a line that says "at least".

### Results and absences
- **A forfeit** can be corrected or cleared like any result. The winner's point counts in their other opponents' tiebreaks, and an absent player gets none. A forfeit win isn't a bye, but each one adds 2000 to the penalty for that player's bye. Someone whose only games were forfeited hasn't played yet.
- **A result that spoils a later board** (rule 16) opens a box that only Esc closes, with each new fault in order of round and board, even in a round from before the side limit. It leaves out a board that was a rematch already, and a player who was already over the limit there, for either reason. Results that the desk finds in a changed file open no such box.
- **A round away** can be taken any number of times. The player is back for the round after, can't be swapped, and is listed after the boards and the bye, in order of entry. The ½ comes when the round is confirmed. It isn't a bye, a game or a side, and counts only in the opponents' tiebreaks.
- **A withdrawn player** keeps any board or round away that's already confirmed, and scores nothing for the rounds that they miss. Withdrawing cancels all their marks, and they can't be marked until they're back. Nobody can be deleted.
- **Taking back a round** removes its meetings, sides, bye and half points, in one save, or else the desk says why it can't. Changes since then to the players or to earlier results stay. Those who were away are marked again, unless they're withdrawn. A mark stays with the round that it was made for, and isn't shown or changed by `h` until that round is the next.

### Names
- **A name** can't be blank or contain control characters, and has to differ from the others by more than case, the kind or number of spaces between words, and characters that aren't drawn. A file whose names differ only in those last two ways still opens. Before these rules apply, the desk drops the spaces around a name and its direction marks (U+061C, U+200E, U+200F, U+202A to U+202E, and U+2066 to U+2069). Enter on an empty name asks for one.
- **A paste is a list** if two or more of its lines aren't blank, and otherwise goes into the field. Lines end in LF, CR or CRLF, and one with nothing that's drawn is blank. A terminal that doesn't mark pastes sends them as typing. A list is refused as a player's new name.
- **In "Add players", a list** is shown with its count, until Enter adds it and selects its last player, or Esc adds nobody. Both go back to the field as it was. Meanwhile another list replaces it, and other text is ignored. Each name is checked against the players and the earlier lines. If one fails, the desk gives the reason and that line's number, counting blank lines, and Enter does nothing.

### The file
- **A change that can't be saved** isn't made, and a box says so until Esc is pressed. "Add players" then comes back with its name or list. If the disk keeps failing at the last step of a save, the file may hold the change all the same. Entering it again then succeeds, and any other change finds it there as one made elsewhere.
- **A changed file** doesn't refuse the very change that it already holds. Otherwise the desk shows what the file holds, leaves the selection where it was, and says if rounds or players are gone. It counts the lost results, and lists them in order of round and board, by the names that it had. A result is kept only if the same round has it for the same players on the same sides, on any board.
- **A file** is only opened once the desk has made sure that it's on the disk. One that isn't a sound tournament is never overwritten, and `--demo` refuses any file that exists.

### The screen and the keys
- **Rows.** A board or a player whose names fit takes one line. A name that doesn't fit goes on to further lines, which a bracket joins, and one of over 40 columns may be cut, with "…". "(out)", "(away)" and the mark of a picked player don't count toward a name's 40 columns. Up and Down move by one board or player, and the selected one is wholly in view. Another may be partly out of sight, and its bracket is then open at that end.
- **Messages.** At 24 rows or more, the text below the lists leaves them at least nine lines, and the longest messages are cut, with "…", to allow that. The lists of lost results and of spoiled boards scroll, and their keys stay in view at 80 by 24.
- **Keys.** `f` and `u` work on the boards, and `h` in the standings, where a result key or `f` only says how to get to the boards. A key with Alt is never a command, and one within 50 ms of Esc counts as having Alt, since a terminal sends the two alike. In a name, Alt-B, Alt-F and Alt-D work on words.
- **The exit code** is 0 after `q`, 130 after Ctrl-C, 1 if the file or the terminal can't be used, and 2 for a wrong command line.
