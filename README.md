# A Shell for the Sun

A game of runaway growth, played a line at a time in a terminal. You take the planets apart to build rings of solar collectors, and have 50 decades to catch 90% of the sun's light while leaving home enough to stay above freezing. Close rings give the most power, but they wear fast, and they shade your factories and your home. If home freezes, you lose. What you leave behind counts too: there's no win while collectors in transit would freeze home, and you're warned of a freeze that would come after 2600.

## Playing

    stet release -o out/sunshell
    out/sunshell

A first few moves:

    build 0.3 90
    split 26 32 42
    next 10
    send mercury venus 30
    next 2
    light

That starts a ring at 0.3 AU, tilted 90° so that home can live with its shade. It gives 26% of the energy to mining, 32% to copying factories and 42% to launching, and sends factories on to Venus before Mercury runs out.

`help` lists the orders, and `atlas` has all the costs. The other reports are `status`, `light`, `home`, `transit`, `energy` and `mass`.

`ahead` shows where your present orders lead, and `until 2570` plays on to that year, without pausing for planets that run out. `undo` takes back a step, and `back 2200` returns to the start of that year, even after the game has ended.

There's no luck in it, so a file of commands replays a game, and a line that begins with `#` is ignored. The program saves nothing itself. To keep a game, copy what `history` prints into a file, and to go on with it:

    cat kept.txt - | out/sunshell

Two wins are in test/games/, if you want them spoiled. One takes 32 decades and leaves home at 0.9 °C, and the other takes 47 and keeps it above 11 °C.

    out/sunshell < test/games/quick.txt

## What's proved

`stet prove` checks these rules for every game that can be played. They're about the game's own state and numbers. Reading what you type, and the words and figures that are printed, are only tested. Any other gap is named beside its rule.

The proofs don't rule out a crash. They assume that the game's main calculations finish, and some overflows, indexes and ranges are only checked as it runs.

### Light
- **No sunlight is collected twice.** Light meets the nearer rings first, and each takes the fraction that it covers from what's left in its band of the sky.
- **Captured plus escaping light equals the sun's output,** to the gigawatt.
- **Each world is shaded by the rings nearer the sun than it is, and by no others.**
- **Each decade, home's temperature goes half way to where its daylight would settle it.**

Only tested: the shape of the bands, the size of a full ring, and the formula for where the temperature settles.

### Matter
- **Every ton built comes from a mined body or salvage.** Factories and collectors are made only from ore, and ore only from rock, salvage or scrapped factories.
- **No ton appears or goes missing,** counting what's in transit and what's worn to dust. No planet grows back.
- **Nothing crosses space at once.** Each shipment takes the time that its distance calls for, and lands where it was sent. Only factories go from one planet to another.
- **An order moves just the matter that it names.** One that's refused leaves the game as it was.
- **Wear takes its orbit's percentage from a ring.**

Only tested: which orders are refused, and what orders other than `stop all` do to your split and plans. For wear, so are the percentages, that it's taken once a decade, that half of it is salvaged, and which planet gets the salvage.

### Energy
- **A decade's power is the light that the rings catch as it begins,** plus the reactors' 1 EW.
- **The planets get all of that power, or else all that they can use.** No planet gets more, or does more work, than its factories can manage in its own daylight.
- **No job spends more than its share,** counting the full cost of every ton that's really mined, copied or launched.
- **Mining and copying stop only when their energy or their material runs out.**
- **Launches go only to rings that you've planned.**

Only tested: the costs themselves, how the power is divided among the planets, that each job is handed its whole share, and how much is launched to each ring, including that it never goes past its plan.

### Forecasts and warnings
The *aftermath* is the twenty decades after the game ends, in which nothing more is launched or scrapped.

- **The forecast is right.** It gives the decade in which home would freeze if you gave no more orders, during the game or in its aftermath. If home wouldn't freeze, it gives none.
- **An order, `undo` or `back` draws a warning just when it would bring on a freeze, or bring one nearer.** So once a freeze is coming, an order that would freeze home no sooner draws none.
- **A decade draws a warning just when, after it, home would freeze both on your present orders and with no more launches.**
- **What that warning says will save home does so,** during the game and in its aftermath, if you give no other orders. That's stopping one ring, `stop all`, `stop all` with every ring scrapped now, or the same at every turn that's left.
- **It asks for the first of those that's enough.** The ring that it names is the last in line whose `stop` would do. It says that it's too late just when neither `stop all` nor scrapping at every turn would save home.
- **A warning is always printed, and what it holds back happens only if you say `yes`.** Nothing else can freeze home, bring on a freeze or bring one nearer. Reports leave a warning waiting, and `no` drops it.

Only tested: that a new game has no freeze coming, which ring a warning blames, that scrapping just the rings that `home` lists, until it lists none, does as well as scrapping them all, and that no other play saves home once it's said to be too late. So is most of the aftermath, which the endings rely on too: that it starts from the game as you left it, that panels wear and collectors land as in play, and that twenty decades are enough.

### Playing on and going back
- **`ahead` follows the real game,** decade by decade to the end, with no more orders.
- **`until` plays just what one decade at a time would.** It reaches its year unless a warning or the end of the game comes first, and never goes past any of the three. Given a year that has come already, it plays nothing.
- **The moves that are recorded for `history` give exactly this game in a new one.** None would be refused there, and each has a `yes` just if it would draw a warning.
- **Going back gives exactly a game that you had before,** and you can play on from it. When `back` draws no warning, it lands at the start of its year, before any order.

Only tested: that the order you give is the one that's passed to the game, how many decades `next` plays and when it pauses, and where `back` lands after a `yes`. So are how moves are grouped into steps, that `undo` takes back just one step, and that the lines which `history` prints are read back as the same steps.

### Hints
- **There's no hint on unused energy once an order has changed your split or plans,** until another decade is played. That holds even if later orders restore them.

Only tested: that the hint is shown when it should be, and all the other hints.

### Endings
- **You lose just when home is below 0 °C.**
- **You win just when 90% of the light is caught, and home is unfrozen and would stay so,** both in that light and in the aftermath.
- **Otherwise time is up after 50 decades.** That has an ending of its own just when home freezes in the aftermath.

## How it's tested

The tests cover the gaps named above, and the news.

src/model.tests has a second, plain version of the game with its own numbers. It's played beside the real one under random orders, and the two have to agree on every ton and every shipment, after each order and each decade. It also plays on past a win and past 2600, to check the wins, the last decades' warnings, advice and endings, and the warnings on going back. It shares the climate's formula with the game, so that is tested apart, against the fourth-power law in floats.

src/dialog.tests follows each warning's advice by the orders that it quotes. It checks `ahead` against the replies of the game played out, `until` against its decades played one at a time, and `undo` and `back` against copies kept from before each step, and then types the `history` into a new game. test/run.sh plays the built program on bad input and on the busiest game, which it also replays and takes back.

    stet prove --thorough
    stet test --thorough --scripts

## The code

| In src/ | What it does |
|-|-|
| solar, light, climate | The planets and orbits, the path of the sunlight, and home's temperature |
| matter, transport | The books on every ton, and wear, salvage and travel |
| jobs, works | Mining, copying and launching, and how energy is divided among them |
| game, aftermath, session | Orders and decades, what follows the last of them, the forecast and warnings that guard them, and going back |
| history | A game's steps, and the lines that replay them |
| commands, dialog, main | Reading a line, and answering it |
| reports, news, story, units | All that's printed |
