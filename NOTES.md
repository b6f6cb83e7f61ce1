# Notes

## Open questions
- When a changed file has a new name in a player's place, was that player renamed, or is it someone else? The file doesn't say. In listing lost results, the desk takes one new name on a board as a renaming, and two as other people.

## Rules that must always hold
1. Nobody gets a rematch while a complete pairing without one exists. If none exists, the desk says so before I confirm.
2. Every active player appears exactly once in a round, on a board, with the bye or away, and nobody else does.
3. Nobody gets a second bye while someone else could take a first.
4. A result that the screen shows is already saved.
5. Correcting an old result updates the standings, and never changes who played whom.
6. The reasons that the desk gives for a pairing are the ones it had at the time.
7. At 80 by 24 or larger, I can read in full every name of up to 40 columns on the boards and in the standings.
8. A result key acts on the board that's shown as selected, however many lines it takes.
9. A pasted list is added whole or not at all, even if the desk is killed or the save fails.
10. A forfeited game never counts as played, for rematches, sides or tiebreaks. Changing a result to or from a forfeit never alters a confirmed round's pairing or its reasons.
11. Taking back a round never loses a result.
12. The desk never puts a player over the side limit when it could have avoided it without breaking rule 1 or 3. When it can't, it puts as few over as it can.
13. Before I confirm a round, I'm told of everyone whom it puts over the side limit.
14. Nothing that I type in "Add players" acts as a command until I leave it with Esc. Ctrl-C still quits.
15. When a changed file costs the open desk a result, I'm told which result it was.
16. I'm told whenever a result that I enter, correct or clear makes a later confirmed board with no result a rematch, or puts one of its players over the side limit.

## Other rules
- A round can be paired while results are missing. The desk warns before it's confirmed, and those games score nothing until they're entered.
- Two players count as having met once their round is confirmed, whether or not it has a result, unless that result is a forfeit.
- A forfeit is a result, and can be corrected or cleared. Its winner gets 1 point, which counts in their other opponents' tiebreaks, and an absent player gets none.
- A result that spoils a later board, as in rule 16, is still saved. A box that only Esc closes says so, and gives each new fault in order of round and board. It leaves out a board that was a rematch already, and a player who was already over the limit there, for either reason. It covers a round from before the side limit too. There's no such box for results that the desk finds in a changed file.
- A forfeit win isn't a bye, but each one adds 2000 to the penalty for that player's bye. Someone whose only games were forfeited hasn't played yet.
- Before a round is confirmed, the desk names those to be paired who were absent for a forfeit in the round before. That doesn't stop it being confirmed. They come after the other warnings, and if they don't all fit, Page Down scrolls the question.
- A player can be marked as away for the next round to be confirmed, any number of times. They aren't paired and can't be swapped, and the round lists them after its boards and bye, in order of entry. They get ½ when it's confirmed, and are back for the round after.
- A round away isn't a bye, a game or a side, and adds nothing to the player's own tiebreaks. Its ½ is part of their score, so it counts in their opponents'.
- Withdrawing a player cancels all their marks, and a withdrawn player can't be marked. They keep a round away that's already confirmed.
- The last confirmed round can be taken back, as one saved change, if none of its boards has a result and no round is waiting. Otherwise the desk says why not. Its meetings, sides, bye and half points go. Players added, renamed or withdrawn since stay so, as do corrections to earlier rounds.
- A mark stays with the round that it was made for. When a round is taken back, those who were away are marked again, unless they're withdrawn at that moment. A mark for a later round isn't shown, and `h` doesn't touch it, until that round is the next.
- `f` and `u` work on the boards, and `h` in the standings. A result key in the standings, `f` included, enters nothing and says how to get to the boards.
- Pairing needs at least two active players who aren't away. There's no set number of rounds.
- Avoiding a rematch outranks avoiding a second bye. If every pairing without a rematch gives someone a second bye, the desk gives it, and says so before the round is confirmed. If a rematch can't be avoided anyway, the bye rule holds with no exception.
- Swaps can't overrule either rule. A swap that breaks one is shown, since it may be a step toward a good pairing, but the round can't be confirmed like that.
- The bye rule goes on past the second: nobody gets a third while someone else could take a second.
- When a rematch can't be avoided, swaps may move it or add more. The desk says how many they added.
- A seat puts a player over the side limit if their last two games were both on that side, or if they've already had at least two more games on it than on the other. A game with no result yet counts. A bye, a forfeit or a round away is skipped, and doesn't break a run. The bye puts nobody over the limit.
- Rules 1 and 3 outrank the side limit: the desk puts someone over it sooner than give a rematch or a repeated bye that it could avoid, and says that it couldn't avoid going over. Once a rematch is certain, the limit comes before having the fewest rematches.
- The penalties choose among the pairings with the fewest players over the side limit. A board's better sides are those that put fewer over it, and then those with the lower penalty.
- Swaps may put players over the side limit, and the round can still be confirmed. The desk says how many more are over than in its own pairing, if any, and otherwise how many it couldn't avoid.
- Those over the side limit are counted and then named, in the order of their seats, after the other warnings but before the absent players. If they don't all fit, Page Down scrolls the question.
- A round that was confirmed before the desk had the side limit keeps its reasons, which never mention the limit. Its games count toward the limit in later rounds.
- A swap exchanges the two players' seats as they are, and doesn't choose sides again.
- Under "why", a swap is judged with the better sides on the boards that it changes. If it would add or remove a rematch or a repeated bye, or put more or fewer players over the side limit, that's given as the reason, and not a penalty. If it would do several of these, the reason is the one that comes first in the guide, except that a rematch is given in place of the side limit when both count against the swap, or both for it. A swap that only trades one rematch for another says so, and gives its figure.
- A count, a saving or a tie under "why" ends "if you change sides too" when only exchanging the two seats wouldn't give it. So does a saving or a tie for which that would put more players over the side limit. That goes for confirmed rounds too, however old, and never for a line that says "at least".
- An unconfirmed round isn't saved. A new result, a latecomer, a withdrawal or a change in who's away pairs it afresh, which undoes any swaps. It's dropped if fewer than two players are left to pair, or if the file now has another number of rounds. The desk says so each time.
- A withdrawn player keeps any board that's already confirmed, and can come back later. Rounds that they miss while withdrawn score nothing.
- Direction marks (U+061C, U+200E, U+200F, U+202A to U+202E, and U+2066 to U+2069) are dropped from a name that's typed, pasted or changed, before the rules on names apply.
- Names can't be blank or contain control characters, and have to differ by more than case, the kind or number of spaces between words, and characters that aren't drawn. A file whose names differ only in those last two ways still opens. A player can be renamed or withdrawn, but not deleted.
- In "Add players", Enter on an empty name asks for one. If a name can't be saved, the box comes back with that name in it, after the dialog that says so.
- A paste with two or more lines that aren't blank is a list. Lines end in LF, CR or CRLF. Spaces around a name are ignored, and so is a blank line, or one with only characters that aren't drawn. Any other paste goes into the field. A terminal that doesn't mark pastes sends them as typing, and the desk takes them that way.
- In "Add players", a list is shown with its count. Enter adds it and selects its last player, and Esc adds nobody. Both go back to the field as it was. A waiting round is paired afresh, as for one latecomer. When a name is being changed, a list is refused.
- Each name on a list has to pass the rules for a typed name, against the players and the earlier lines. If one doesn't, the list is shown with that line's number, counting blank lines, and the reason, and Enter does nothing.
- While a list is shown, pasting another replaces it, and other text is ignored. If it can't be saved, it's shown again after the dialog that says so.
- A board or a player whose names fit takes one line. "(out)", "(away)" and the mark of a picked player don't count toward a name's 40 columns. Up and Down move by one board or player, and the selected one is wholly in view. Another may be partly scrolled out of sight, and its bracket is then open at that end.
- At 24 rows or more, the warnings, the notice and the keys below the lists leave them at least nine lines. If there's more to say than that allows, the longest messages are cut, with "…".
- The lists of lost results and of spoiled boards scroll, and the keys for that stay in view at 80 by 24.
- A change that can't be saved isn't made, and a dialog says so until Esc is pressed. If a disk keeps failing at the very last step of a save, the file may hold the change all the same. Entering it again then succeeds, and any other change finds it there as one made elsewhere.
- The desk makes sure that a file is on the disk before it shows what's in it, and doesn't open one if that fails.
- If something else has changed the file, the desk's next change is refused, unless it's that very change, and the desk shows what the file now holds. The selection stays where it was. The desk says so if rounds or players that it had are gone from the file.
- If an older copy replaces the file while the desk is open, the file wins, and whatever was entered since that copy is lost.
- The dialog for a changed file counts and lists every result that the desk had and the file lacks or has differently, in order of round and board, by the names that the desk had. A result is only kept if the same round has it, for the same players on the same sides, though its board's number may differ.
- A file that isn't a sound tournament is never overwritten, and `--demo` refuses any file that exists.
- A key that's pressed with Alt is never a command. In a name, Alt-B, Alt-F and Alt-D work on words. A key within 50 ms of Esc counts as that key with Alt, since a terminal sends the two alike.
- The exit code is 0 after `q`, 130 after Ctrl-C, 1 if the file or the terminal can't be used, and 2 for a wrong command line.
