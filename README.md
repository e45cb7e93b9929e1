# A Shell for the Sun

This is a game of runaway growth that you play in a terminal, a line at a time. You take the planets apart to build rings of solar collectors, which power the factories that build more. Close rings give the most power, but they wear fast, and they shade your factories and your home world.

The game begins in 2100, and each turn is a decade. You win when your rings catch 90% of the sun's light and home can stay above freezing in their shade. You lose if home freezes, and time is up in 2600. What you leave behind counts too, so there's no win while collectors that you've already launched would freeze home later.

## Trying it

Build the game, and give it three orders:

    stet release -o out/sunshell
    printf '%s\n' 'build 0.3 90' 'split 26 32 42' 'next 2' | out/sunshell

The first order starts a ring 0.3 AU from the sun, tilted 90° so that home can live with its shade. The second gives 26% of your energy to mining, 32% to copying factories and 42% to launching collectors. The third lets two decades pass, and its reply begins:

    2100s: mined 86.6 Tt, copied 2.66 Tt, launched 84 Tt.
    2110s: mined 86.6 Tt, copied 2.66 Tt, launched 84 Tt.
      * First light: your collectors have begun to send power.

    === 2120, with 48 decades left ===
    Sun     [....................] 0.00000331% caught, of a goal of 90%
    Energy  13.6 EW: 26% to mining, 32% to copying and 42% to launching
    Home    15.0 °C and mild, in 99.9% of its daylight

To play for yourself, run `out/sunshell` and type your orders.

## How to play

`help` lists every command, and `atlas` gives the costs. The reports `status`, `light`, `home`, `transit`, `energy` and `mass` show how things stand, and `ahead` shows where your present orders lead.

`next 10` plays ten decades, but pauses when a planet becomes half gone or all gone. Move your factories on before it runs out, as in `send mercury venus 30`. `until 2570` plays on to the start of that year without those pauses.

An order that would freeze home draws a warning, and does nothing unless you type `yes`. If you do, a DANGER line gives the year of the freeze, and you're warned again before it's too late to stop launching. That warning says what would still save home.

If the warning says to "`scrap` what shades it", look at the rings that `home` lists. One ring can hide another there, because a ring isn't listed while others take its light first. So scrap the listed rings and look again, until `home` lists none or the DANGER line goes.

`undo` takes back your last step, and `back 2200` returns to the start of that year, before any orders that you gave in it. Both work after the game has ended, and play then resumes.

### Keeping a game

The program saves nothing, but there's no luck in the game, so the same lines always give the same result. It ignores blank lines, and those whose first non-blank character is `#`. To keep a game, copy what `history` prints into a file such as kept.txt. This goes on from there, whether or not the file ends with a newline:

    (cat kept.txt; echo; cat) | out/sunshell

There are two wins in test/games/, if you don't mind having them spoiled. The quick one takes 32 decades and leaves home at 0.9 °C. The kind one takes 47 and keeps home above 11 °C.

    out/sunshell < test/games/quick.txt

## What's proved, and what's only tested

Stet's prover checks the rules below for every game that can be played. The proofs are about the game's own numbers, and they don't rule out a crash or a hang. Reading what you type, passing it on to the game and the words that are printed are only tested, and so is anything that isn't named here.

- **No sunlight is collected twice,** and captured plus escaping light equals the sun's output. Each world is shaded by just the rings that are nearer the sun. The shapes and sizes of the rings, and the temperature that a given light leads to, are only tested.
- **Every ton that you build comes from a mined planet or from salvage.** No ton appears or goes missing, and nothing crosses space faster than its trip allows. Which orders are refused, how fast panels wear and where the salvage goes are only tested.
- **Your factories never spend more energy than you have,** or more on a job than its share. The costs, and how the energy and launches are divided among planets and rings, are only tested.
- **Nothing freezes home, brings on a freeze or brings one nearer unless you say `yes` to a warning.** The warning has the year in which home really would freeze. Once a freeze is coming, an order that brings it no nearer draws no new warning. It's only tested that a new game has no freeze coming, and that a warning blames the right ring.
- **What a warning says will save home does so,** if you give no other orders. The proof takes the advice to scrap to mean every ring. It's only tested that scrapping what `home` lists does as well, and that nothing saves home once a warning says that it's too late.
- **You win, lose or run out of time just as the top of this page says.** To see what you leave behind, the endings and the warnings look twenty decades past the end of the game. It's only tested that those decades follow the rules of play, and that twenty are enough.
- **The forecast behind `ahead` is what really happens** if you give no more orders, and `until` plays just what single decades would. How many decades `next` plays, and when it pauses, are only tested.
- **Going back gives exactly a game that you had before,** and the moves that are kept for `history` give exactly your game in a new one. How far `undo` goes, where `back` lands after a `yes`, and that the printed history reads back the same are only tested.
- **There's no hint on unused energy once you've changed your split of the energy or the rings that you're building,** until another decade is played. All else about the hints is only tested.

The tests play random orders in both the game and a second, plain version of it in src/model.tests, and the two have to agree on every ton. Others follow each warning's advice, type whole games into the program, and give the built program bad input and its busiest game. These commands run the proofs and the tests:

    stet prove --thorough
    stet test --thorough --scripts

## The code

NOTES.md has the finer rules of the game.

| In src/ | What it does |
|-|-|
| solar, light, climate | The planets and orbits, the path of the sunlight, and home's temperature |
| matter, transport | The books on every ton, and wear, salvage and travel |
| jobs, works | Mining, copying and launching, and how energy is divided among them |
| game, aftermath, depletion | Orders, decades and endings, what follows the end, and when a planet is running out |
| forecast, warnings, remedies | Where a game leads, when that calls for a warning, and what would save home |
| session, moves, history | Holding back what's warned of, going back, and the lines that replay a game |
| commands, dialog, main | Reading a line, and answering it |
| reports, news, hints, story, units | All that's printed |
| main.tests, main_*.tests | The tests that type into the whole program, by subject |
| fixtures.tests, openings.tests | The helpers and the named games that the tests share |
