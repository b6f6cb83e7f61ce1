# Reviews

## 2027-01-06, at 2e9cb45 (after the side limit)
**No bug found.** All of this was tried on the built program, in a terminal:
- 4,777 rounds of 3 to 12 players, with forfeits, rounds away and withdrawals, half of them after lopsided made-up rounds. Each pairing ranked as well as the best of an exhaustive search written for this review, and each question named just those over the side limit (223 rounds had some).
- 48,000 random keys, clicks, pastes and resizes down to 1 by 1, on one desk or on two that shared a file. Nothing panicked.
- A file that was cut short, removed, replaced while open, reached through a link, or without the side limit's field. Confirming, or entering a result, after another desk had changed or taken back the round. Odd names, and 40 players over the limit at once.
- Size: pairing took 0.5 s for 501 players after 40 rounds, and at most 11 s for 2,001.

### For the owner to decide
These all follow NOTES.md, so they aren't counted as bugs, but they could hurt. "The six" are the players and two rounds of the side limit ticket: Ann–Bo ½–½, Cy–Dee ½–½, Ed–Flo 1–0, then Flo–Dee, Ed–Bo and Cy–Ann, all 1–0.

1. **Making the swap that "why" favors can do the opposite of what it says.** With the six, press `p` and swap Dee and Cy, which puts 2 over the limit. On board 1, "why" says of giving Cy Bo: "that swap puts 2 fewer over the side limit". Swap Ed and Bo, and 4 are over. It takes turning both boards too to reach 0. The ticket asks for the figure with the better sides, but neither "why" nor the guide says that it assumes them. The warning does name all four. Should "why" say so?
2. **A forfeit that's entered late can put someone over the limit with no warning.** With the six, confirm rounds 3 and 4 with no results, and then give Ed a forfeit win in round 3. He's now first in rounds 1, 2 and 4, which is three games running. The desk says only "Saved", though round 4 could still be taken back. Should it warn?
3. **The limit can add rematches** (the second open question in NOTES.md). Have Ann, Bo and Cy each go first against Dee, Ed and Flo in three rounds of draws. Round 4 has three rematches where one would do. The warning lists them, but doesn't say that the limit caused two. Is that the trade you want?
4. **"Couldn't avoid" means "not without a rematch or a repeated bye"** (the first open question). After Bo–Ann and Dee–Cy, then Bo–Cy and Dee–Ann, round 3 is Cy–Ann and Dee–Bo, with Ann and Dee over the limit. It's rare when the desk pairs every round: 4 of 2,385. Should the limit come first?
5. **Enter confirms before a very long list has been read.** At 80 by 24, with 40 names of about 40 columns over the limit, the question shows 29 and a scroll bar, and doesn't mention Page Down. With names of 15 columns all 40 fit, so a club is unlikely to meet this.
