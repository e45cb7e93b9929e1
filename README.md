# A Shell for the Sun

A game of runaway growth, played a line at a time in a terminal. You take the planets apart to build rings of solar collectors, and have 50 decades to catch 90% of the sun's light. Close rings give the most power, but they wear fast, and they shade your factories and your home. If home freezes, you lose.

## Playing

    stet release -o out/sunshell
    out/sunshell

A first few moves:

    build 0.3 90
    split 26 32 42
    next 10
    send mercury venus 30
    next 2
    light

That starts a ring at 0.3 AU, tilted 90° so that it barely shades home. It gives 26% of the energy to mining, 32% to copying factories and 42% to launching, and sends factories on to Venus before Mercury runs out.

`help` lists the orders, and `atlas` has all the costs. The other reports are `status`, `light`, `home`, `transit`, `energy` and `mass`.

There's no luck in it and nothing is saved, so a file of commands replays a game. Two wins are in test/games/, if you want them spoiled. One takes 32 decades and leaves home at 0.9 °C, and the other takes 48 and keeps it above 11 °C.

    out/sunshell < test/games/quick.txt

## What's proved

- **No sunlight is collected twice.** A ring takes the fraction that it covers from the light that's left in its band, and what it takes is gone for every later ring. The shape of the bands, and the order in which light meets the rings, are only tested.
- **Captured plus escaping light equals the sun's output,** to the gigawatt.
- **Every ton built comes from a mined body or salvage.** Factories and collectors are made only from ore, and ore only from rock or salvage. No place gives more than it holds, and the total never changes, counting what's in transit and what's worn to dust.
- **Home freezes only by a step that was held back for a warning, and that you then said `yes` to.** A step that's held back leaves the game as it was. An order that goes through unwarned never puts a freeze in the forecast, or moves one earlier. That the forecast comes true, that the warning is printed, and that safe orders aren't held back are only tested.
- **The planets are never given more energy than you have,** and no job is charged more than its share of a planet's energy. What a launch is charged, and that the jobs do all that they can, are only tested.

The climate, wear, travel times, endings, commands and the text of the reports are only tested. Overflow and the ranges of numbers are checked at run time, where they aren't proved.

## The code

| In src/ | What it does |
|-|-|
| solar, light, climate | The planets and orbits, the path of the sunlight, and home's temperature |
| matter, transport | The books on every ton, and wear, salvage and travel |
| jobs, works | Mining, copying and launching, and how energy is divided among them |
| game, session | Orders and decades, and the forecast and warnings that guard them |
| commands, dialog, main | Reading a line, and answering it |
| reports, news, story, units | All that's printed |
