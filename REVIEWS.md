# Reviews

## 2027-01-07, at 61a5462

**No bug found.**

### What I tried
- 1,500 random games through the built program, reaching wins, freezes, and time running out with and without a freeze to come. None crashed, and the totals in `mass` and `light` added up after every move. Each `history` replayed to the same reports, and each game left to run ended as `ahead` had said. About 8,600 steps were taken back and made again, with the same reports and replies.
- In those games I followed up 565 warnings on `next` or `until`, by `stop all`, and by scrapping at every turn where that wasn't said to be enough. Home froze just when the warning had said that it was too late.
- By hand: the largest and smallest numbers, odd spellings of a ring, CR LF, a byte order mark, the game's output as its input, a tie for the salvage, and typing "Taken back" in again after a `back` into the middle of an `until`. A late game with 1,000 `send`s and then 1,000 `undo`s took 1.5 s.
- No random game reached the ending with 90% caught but no win, so I only read its code and tests.

### For the owner to decide
Each of these agrees with NOTES.md or README.md, but could hurt a player.

1. **The advice to scrap can't always be followed when it's given.** Type `split 26 32 42`, `build 0.3 90`, `next 10`, `send mercury venus 30`, `next 2`, `send mercury venus`, `build 0.3 0`, `yes`, `until 2600`, `yes`, `next`. The warning blames 0.3 AU, 0°, and says "`stop all` and `scrap` what shades it". But `scrap 0.3 0` is refused, since its collectors are all still in transit, and scrapping 0.3 AU, 90° loses that ring and doesn't save home. What works is to answer `yes` to the warning, and scrap in 2270. Nothing tells the player so. Should the advice say to scrap once they land?
2. **After one `yes`, a second deadly order may draw no warning.** Type `build 0.3 0`, `yes`, `build 0.2 0`, `stop 0.3 0`. Home now freezes in 2270 from the ring at 0.2 AU, which was never warned of, though in a new game it would be. That's because it brought the freeze no nearer. The DANGER line is printed after each order, and `next` still warns in time. Is that enough for the spec's "An order that would freeze the home world draws a warning first"?
3. **A kept game can lose its last step.** README.md says to go on with `cat kept.txt - | out/sunshell`. If the file ends in `send mercury venus 30` with no newline, the first line typed is joined to it. With `status`, the reply is "Give a whole percentage from 1 to 100.", and the game goes on without that order. Should the program read the file itself?
4. **`history` doesn't always write `until` as `next`,** as the ticket asks. `build 0.3 90` and `until 2270` are written with `until 2270`. This is the open question in NOTES.md. It replays correctly as it is.
