# Reviews

## 2027-01-07, at 61a5462

**No bug found.**

### What I tried
- 1,500 random games through the built program, reaching wins, freezes, and time running out with and without a freeze to come. None crashed, and the totals in `mass` and `light` added up after every move. Each `history` replayed to the same reports, and each game left to run ended as `ahead` had said. About 8,600 steps were taken back and made again, with the same reports and replies.
- In those games I followed up 565 warnings on `next` or `until`, by `stop all`, and by scrapping at every turn where that wasn't said to be enough. Home froze just when the warning had said that it was too late.
- By hand: the largest and smallest numbers, odd spellings of a ring, CR LF, a byte order mark, the game's output as its input, a tie for the salvage, and typing "Taken back" in again after a `back` into the middle of an `until`. A late game with 1,000 `send`s and then 1,000 `undo`s took 1.5 s.
- No random game reached the ending with 90% caught but no win, so I only read its code and tests.

### For the owner to decide
Each of these agrees with NOTES.md or README.md, but could hurt a player.

1. **The advice to scrap can't always be followed when it's given.** Type `split 26 32 42`, `build 0.3 90`, `next 10`, `send mercury venus 30`, `next 2`, `send mercury venus`, `build 0.3 0`, `yes`, `until 2600`, `yes`, `next`. The warning blames 0.3 AU, 0°, and says "`stop all` and `scrap` what shades it". But `scrap 0.3 0` is refused, since its collectors are all still in transit, and scrapping 0.3 AU, 90° loses that ring and doesn't save home. What works is to answer `yes` to the warning, and scrap in 2270. Nothing tells the player so. Should the advice say to scrap once they land?
2. **After one `yes`, a second deadly order may draw no warning.** Type `build 0.3 0`, `yes`, `build 0.2 0`, `stop 0.3 0`. Home now freezes in 2270 from the ring at 0.2 AU, which was never warned of, though in a new game it would be. That's because it brought the freeze no nearer. The DANGER line is printed after each order, and `next` still warns in time. Is that enough for the spec's "An order that would freeze the home world draws a warning first"?
3. **A kept game can lose its last step.** README.md says to go on with `cat kept.txt - | out/sunshell`. If the file ends in `send mercury venus 30` with no newline, the first line typed is joined to it. With `status`, the reply is "Give a whole percentage from 1 to 100.", and the game goes on without that order. Should the program read the file itself?
4. **`history` doesn't always write `until` as `next`,** as the ticket asks. `build 0.3 90` and `until 2270` are written with `until 2270`. This is the open question in NOTES.md. It replays correctly as it is.

## 2027-01-07, at b23b5f5

**One small bug, in a hint.** I found none in the game's numbers, warnings or endings. The four points above are still open.

### The bug
**A hint that was dropped comes back, and says that an empty ring's plan is met.**

- Input: `build 0.3 90 1`, `until 2250`, `scrap 0.3 90`, `build 0.3 90 1`, `status`.
- Right answer: no hint on unused energy. NOTES.md says that it "is dropped once the split or the plans change", and `scrap` ended the plan. Nor is the new plan met, even counting what's in transit: it takes 5.58 Et, the ring is empty, and 1.11 Et is on its way.
- What it did: just below the ring's row, which shows 0% full, it printed ``Hint: 39.3% of your energy went unused as every plan is met. `build` another.`` The hint goes after the next decade.

### What I tried
The last review tried the totals, going back and odd typing, so I looked at late games, the hints, the news and the advice.

- 2,000 games through the built program, most of them the two wins in test/games/, delayed and with random orders mixed in. They ended in 309 wins, one of them by an order, 499 freezes, 194 freezes after 2600 and 998 games short of the goal. None crashed, and each `history` replayed to the same reports.
- In each of their 91,000 decades, no ring was past the highest target that it had been given, factories landed in the year that `send` had said, and the news of the climate matched the status.
- `stop all` saved home after all 912 warnings that suggested `stop`. After 458 that said it was too late, I tried scrapping random sets of rings at every turn, and home always froze.
- The ending with 90% caught but no win, which the last review didn't reach. It follows NOTES.md, but see point 7.
- A real terminal, with an arrow key and Ctrl-D, a closed input, a folder as input, a full output device, a line of 300 MB, and factories scrapped down to 1 Mt. 20,000 orders took 18 s, and 34 s with as many `undo`s.
- All 22 of the given cases match, and README.md's `stet release` works in a fresh clone.

### For the owner to decide
None of these breaks a rule in NOTES.md, but each could hurt a player.

5. **Following the hint to `send` factories on can throw away a win.** Type the first 13 lines of test/games/kind.txt, then `split 32 20 48` and `until 2550`. The hint says "Factories on Jupiter have nothing left to mine. `send` them on." But they're still at work on 18.6 Zt of ore, which can't go with them. Left there, they win in 2590. After `send jupiter saturn`, time is up with 84.8% caught. Should the hint wait until the ore is nearly used up?
6. **The ring that a warning blames may be no use to stop or scrap.** Type the first 14 lines of test/games/quick.txt, then `until 2340`, `build 0.5 0 5`, `yes`, `next 9`. The warning blames 0.3 AU, 60°, and says to "`stop` or `scrap` what shades it". Scrapping that ring gives home no light back, since 0.3 AU, 90° then takes the same light, and home still freezes in 2400. `stop 0.5 0` saves it, but neither the warning nor `home` names that ring. In my random games, stopping just the blamed ring wasn't enough after 505 of the 912 such warnings. Should the advice say `stop all`, which is what's proved to work?
7. **`ahead` can show the goal reached and no win, without saying why.** Type the first 12 lines of test/games/kind.txt, then `build 1.2 0 13`, `split 28 15 57`, `until 2540`, `build 0.2 0 18`, `yes`, `next`, `stop 0.2 0`, `ahead`. It says "Left to run, time is up in 2600 with 90% caught.", and there's no DANGER line. The reason, that home would freeze if the light of 2600 lasted, isn't given until the ending. Should `ahead` give it?
8. **README.md says that its first ring "barely shades home".** Its first few moves, left to run, take 18% of home's daylight, of the 19% that it can spare, and cool it from 15 °C to 0.9 °C. A newcomer who trusts that has almost no room for another inner ring, unless it only shades the same light. Should it say so?
