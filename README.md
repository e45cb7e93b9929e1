# A Shell for the Sun

A game of runaway growth, played a line at a time in a terminal. You take the planets apart to build rings of solar collectors, and have 50 decades to catch 90% of the sun's light while leaving home enough to stay above freezing. Close rings give the most power, but they wear fast, and they shade your factories and your home. If home freezes, you lose. What you leave behind counts too: there's no win while collectors in transit would freeze home, and you're warned of a freeze that would come after 2600.

## Playing

    stet release -o out/sunshell
    out/sunshell

A first few moves:

    build 0.3 90
    split 26 32 42
    next 10
    send mercury venus 30
    next 2
    light

That starts a ring at 0.3 AU, tilted 90° so that it barely shades home. It gives 26% of the energy to mining, 32% to copying factories and 42% to launching, and sends factories on to Venus before Mercury runs out.

`help` lists the orders, and `atlas` has all the costs. The other reports are `status`, `light`, `home`, `transit`, `energy` and `mass`.

`ahead` shows where your present orders lead, and `until 2570` plays on to that year, without pausing for planets that run out. `undo` takes back a step, and `back 2200` returns to the start of that year, even after the game has ended.

There's no luck in it, so a file of commands replays a game, and a line that begins with `#` is ignored. The program saves nothing itself. To keep a game, copy what `history` prints into a file, and to go on with it:

    cat kept.txt - | out/sunshell

Two wins are in test/games/, if you want them spoiled. One takes 32 decades and leaves home at 0.9 °C, and the other takes 47 and keeps it above 11 °C.

    out/sunshell < test/games/quick.txt

## What's proved

`stet prove` checks these for every game that can be played. Each says where its proof stops.

- **No sunlight is collected twice.** Light meets the nearer orbits first. A ring takes the fraction that it covers from the light that's left in its band, and what it takes is gone for every later ring. A decade's power is the light that the rings stop as it begins, counted once, plus the reactors' 1 EW. The shape of the bands and the size of a full ring are only tested.
- **Captured plus escaping light equals the sun's output,** to the gigawatt.
- **Each world is shaded by the rings nearer the sun than it is, and by no others.** No planet gets more power than its factories can use in its own daylight, or has more mined and copied on it than that power would pay for. Each decade home's temperature goes half way to where its daylight would settle it. The formula for where it settles is only tested.
- **Every ton built comes from a mined body or salvage.** Factories and collectors are made only from ore, and ore only from rock or salvage. No place gives more than it holds, no planet grows back, and the total never changes, counting what's in transit and what's worn to dust. Ore is made into factories on its own planet, and only factories go from one planet to another.
- **Nothing crosses space at once, and nothing is early or late.** Collectors, salvage and factories are due after the trip that their distance calls for, and land in that decade, where they were sent. Which planet the salvage is sent to is only tested.
- **An order that's carried out moves just the matter that it names,** and one that's refused changes nothing. Which orders are refused, and what an order does to your split and your plans, are only tested, apart from `stop all`.
- **No job spends more than its share of the energy that you have.** This is judged by the tons that a decade really mined, copied and launched, at their full cost, so no work can be left off the books. The planets are given all the power that there is, or else all that they can use. Mining and copying stop only when their energy or their material runs out, and launches go only to planned rings. These are only tested: the costs themselves, how the power is shared among the planets, that each job is handed the whole of its share, and how much is launched to each ring, which includes never passing a plan.
- **Wear takes its orbit's percentage from a ring.** The percentages, that every decade applies them once, and that half of the worn mass is salvaged are only tested.
- **The forecast is right.** It gives the decade in which home would freeze if you gave no more orders, during the game or in its aftermath, and gives none otherwise. The aftermath is the twenty decades in which nothing more is launched or scrapped, and its freeze is the first of them in which home is below 0 °C. That panels wear and collectors land in it just as in play, and that twenty decades are enough, are only tested.
- **Every dangerous step is held back for a warning, and no other is.** An order, or going back, is dangerous if it brings on a freeze or brings one nearer. A decade is dangerous if, after it, home freezes even with no more launches. A step that's held back leaves the game as it was, and a reply that says WARNING is printed. Nothing but `yes` takes that step, so nothing else freezes home, brings on a freeze or brings one nearer. Reports leave a warning waiting, and `no` drops it. A warning on `next` is right about whether `stop all` would still save home, and if not, whether also scrapping every ring at each turn that's left would. These are only tested: that a new game has no freeze coming, which typed lines count as `yes`, which ring a warning blames, that nothing else but going back saves home once it's said to be too late, and that the year and the advice which are printed are the ones which were worked out.
- **`ahead` follows the real game.** Its course is the game after each decade, played as `next` plays it with no more orders, to the end. The figures and lines that are printed from that course are only tested.
- **`until` plays just what one decade at a time would,** with the same planets, rings and home. It reaches its year unless the game ends or a dangerous decade is held back for a warning, and never goes past any of the three. A year that has come already changes nothing, apart from dropping a warning in a finished game. Reading the year, that its decades are one step, and the rest of the reply's text are only tested.
- **A game is just what its recorded orders and decades give in a new one.** None of them would be refused there, and each is marked with a `yes` just if it would draw a warning. How decades are grouped into steps, and that the lines which `history` prints are read back as the same steps, are only tested.
- **Going back leaves nothing of what it removes.** Play only adds to that record, and going back only cuts off its end, so the game is exactly the one that you had then, and isn't over. `back` lands at the start of the year that it's given, before any order. Reading that year, that `undo` removes just one step, and the reply's text are only tested.
- **The game ends by its rules.** It's lost just when home is below 0 °C. It's won just when 90% of the light is caught, and home is unfrozen and would stay so, both in that light and in the aftermath. Otherwise time is up after 50 decades, with an ending of its own just when the aftermath freezes home. The words of each ending are only tested.

The proofs speak of calls that return, and the prover assumes that following the light, playing a decade, carrying out an order, following the aftermath and judging the ending all do. So they don't rule out a crash: overflow, indexes and the ranges of numbers are checked at run time, where they aren't proved.

## What's only tested

Besides what's named above, that's the reading of commands, the hints and the news, when `next` pauses, and the text of the reports and replies.

src/model.tests has a second, plain version of the game with its own numbers. It's played beside the real one under random orders, and the two have to agree on every ton and every shipment, after each order and each decade. It also plays on past a win and past 2600, to check the wins, the last decades' warnings, advice and endings, and the warnings on going back. It shares the climate's formula with the game, so that is tested apart, against the fourth-power law in floats.

src/dialog.tests checks `ahead` against the replies of the game played out, `until` against its decades played one at a time, and `undo` and `back` against copies kept from before each step, and then types the `history` into a new game. test/run.sh plays the built program on bad input and on the busiest game, which it also replays and takes back.

    stet prove --thorough
    stet test --thorough --scripts

## The code

| In src/ | What it does |
|-|-|
| solar, light, climate | The planets and orbits, the path of the sunlight, and home's temperature |
| matter, transport | The books on every ton, and wear, salvage and travel |
| jobs, works | Mining, copying and launching, and how energy is divided among them |
| game, aftermath, session | Orders and decades, what follows the last of them, the forecast and warnings that guard them, and going back |
| history | A game's steps, and the lines that replay them |
| commands, dialog, main | Reading a line, and answering it |
| reports, news, story, units | All that's printed |
