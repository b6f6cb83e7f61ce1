# Reviews

## 2027-01-06, at 2e9cb45 (after the side limit)
**No bug found.** All of this was tried on the built program, in a terminal:
- 4,777 rounds of 3 to 12 players, with forfeits, rounds away and withdrawals, half of them after lopsided made-up rounds. Each pairing ranked as well as the best of an exhaustive search written for this review, and each question named just those over the side limit (223 rounds had some).
- 48,000 random keys, clicks, pastes and resizes down to 1 by 1, on one desk or on two that shared a file. Nothing panicked.
- A file that was cut short, removed, replaced while open, reached through a link, or without the side limit's field. Confirming, or entering a result, after another desk had changed or taken back the round. Odd names, and 40 players over the limit at once.
- Size: pairing took 0.5 s for 501 players after 40 rounds, and at most 11 s for 2,001.

### For the owner to decide
These all follow NOTES.md, so they aren't counted as bugs, but they could hurt. "The six" are the players and two rounds of the side limit ticket: Ann–Bo ½–½, Cy–Dee ½–½, Ed–Flo 1–0, then Flo–Dee, Ed–Bo and Cy–Ann, all 1–0.

1. **Making the swap that "why" favors can do the opposite of what it says.** With the six, press `p` and swap Dee and Cy, which puts 2 over the limit. On board 1, "why" says of giving Cy Bo: "that swap puts 2 fewer over the side limit". Swap Ed and Bo, and 4 are over. It takes turning both boards too to reach 0. The ticket asks for the figure with the better sides, but neither "why" nor the guide says that it assumes them. The warning does name all four. Should "why" say so?
2. **A forfeit that's entered late can put someone over the limit with no warning.** With the six, confirm rounds 3 and 4 with no results, and then give Ed a forfeit win in round 3. He's now first in rounds 1, 2 and 4, which is three games running. The desk says only "Saved", though round 4 could still be taken back. Should it warn?
3. **The limit can add rematches** (the second open question in NOTES.md). Have Ann, Bo and Cy each go first against Dee, Ed and Flo in three rounds of draws. Round 4 has three rematches where one would do. The warning lists them, but doesn't say that the limit caused two. Is that the trade you want?
4. **"Couldn't avoid" means "not without a rematch or a repeated bye"** (the first open question). After Bo–Ann and Dee–Cy, then Bo–Cy and Dee–Ann, round 3 is Cy–Ann and Dee–Bo, with Ann and Dee over the limit. It's rare when the desk pairs every round: 4 of 2,385. Should the limit come first?
5. **Enter confirms before a very long list has been read.** At 80 by 24, with 40 names of about 40 columns over the limit, the question shows 29 and a scroll bar, and doesn't mention Page Down. With names of 15 columns all 40 fit, so a club is unlikely to meet this.

## 2027-01-06, at 7537c17 (where the review above didn't look)
**No bug found.** All of this was tried on the built program, in a terminal:
- **Standings:** 1,320 random steps of results, corrections, forfeits, rounds away, withdrawals, latecomers and taking rounds back. After each, every place, score, tiebreak and mark on the screen agreed with a model written for this review.
- **Older desks:** events played on the builds from before the side limit and before absences. All 198 answers to "why" read the same in this desk, also after corrections, and the older desk refused the file once this one had saved it. Against the build from before the first review's fixes, 17 of 94 differ. Those that I read come from its fix to "why" in rounds with rematches.
- **Saving:** 200 kills during a stream of results, 150 races of four desks on one file, a write that runs out of room, signals and a closed terminal. The file stayed whole, and in the races a desk said "Saved" exactly when its result was in it. Also a folder that was missing, renamed or replaced, and other programs' JSON.
- **Input:** 31 odd key sequences, mouse reports and replies from various terminals (none entered a result), the wheel, a paste that stalls for 12 s, and names in seven scripts and with emoji.
- **Length:** 200 rounds of 12 players and 60 of 120, with names of 40 columns, at most 0.2 s a round. Round 1 goes by the order of entry for every field of 2 to 100.

### For the owner to decide
These are gaps that NOTES.md names, or choices that an owner could have wanted, so they aren't counted as bugs. The worst is first, and the five above are still open.

1. **A blank line among typed names turns the next name into commands, which can change a result unseen.** Confirm Ann–Bo and Cy–Dee, and give Ann the win. Press `a`, and type `Ed`, Enter, Enter, `Fred`, Enter. The second Enter closes the box, the `d` makes Ann–Bo a draw, and the last Enter clears the line that said so. Fred isn't added. A list with a blank line does the same in a terminal that doesn't mark pastes. Should only Esc close the box?
2. **An older copy of the file can take results away, and the desk doesn't say so.** Confirm a round of six, copy the file, enter two results, put the copy back, as a sync tool might, and enter a third. The desk says that this change wasn't saved and that the file had changed, but not that the first two are gone too. It does say so when rounds or players are gone. Should it name lost results, or keep a copy of what it had?
3. **Correcting a forfeit can make a confirmed board a rematch, with no warning.** With four players, enter both boards of round 1 as both absent. Round 2 is Ann–Bo and Cy–Dee again. Confirm it, and correct round 1 to a win for Ann. The desk says only that it's saved, though round 2 could still be taken back. This is the twin of point 2 above.
4. **One key throws away every swap, with no question.** Pair a round, swap two players, and press `p` or `q`. After `p` the screen doesn't say that the swaps are gone, and `p` is also the key that leads back to them from an earlier round. Should the desk ask first?
5. **A name with an invisible direction mark is refused, and the fault can't be seen.** Paste a list whose line is U+200E and then `Gus`, as text from a chat or a web page may have. It shows as "Gus", and the whole list is refused with "A name can't contain control characters". Other characters that aren't drawn are accepted. Should the desk drop such marks?
6. **A few names get past the rules on repeats and blanks.** `Işık` and `IŞIK` are both added, though in Turkish they differ only in case. So are `O'Neil` and `O’Neil`, and a name that's only the blank Braille cell, U+2800. Is that close enough?
