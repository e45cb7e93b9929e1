# Notes

## Open questions about the spec
None.

## Rules that must always hold
1. No share of sunlight is collected twice: a ring only gets what the rings inside it let through. Captured light plus escaping light equals the sun's output.
2. Every ton that I build comes from a mined body or from salvage, and no ton goes missing.
3. My factories never spend more energy than I have, or more on a job than the share that I gave it.
4. An order that would freeze my home, during the game or in its aftermath, draws a warning first, and does nothing until I say yes. Once I've accepted a freeze, an order that brings it no nearer needs only the DANGER line. A warning on `next` or `until` tells me how to save home just when playing on can still save it. If I do just what it says, and give no other orders, home doesn't freeze, during the game or after it.
5. I'm never told that I've won, or that home is still alive, when what I've already launched will freeze it.
6. What `ahead` shows is what happens if I give no more orders.
7. `until` leaves the planets, the rings and home just as playing its decades one at a time would. It reaches the year that I gave, unless a warning or the end of the game comes first, and it never goes past any of the three.
8. After I go back, every report is exactly as it was then, and the game plays on as if the rest had never happened.
9. My `history`, typed into a new game, gives exactly this game, apart from a waiting warning.
10. A hint on unused energy is never shown if my split or plans have changed since the decade that it's about, even if later orders have restored them.

## Other rules

### A decade
- A decade runs under the light that it begins with. Panels wear first, then the factories work, and then shipments arrive.
- Only collectors capture light. All the rest counts as escaping, even what falls on a planet.
- The first factories are mined from Mercury. Their reactors give a steady 1 EW that isn't sunlight, so losing every ring isn't the end.
- Energy can't be stored. What a job doesn't spend is lost, and isn't passed to another job.
- Planets share the power in proportion to their working factories, and all use the same split. Factories work in proportion to their planet's daylight, whatever its distance from the sun, and stop when it has no rock and no ore.
- In one orbit, light meets the lower tilts first.
- Ore stays on the planet where it is. Copying gets it before launching does.
- Launches fill the planned rings in the order that they were asked for, and replace worn panels. Each sends all that can land without taking the ring past its plan's target, then or later. Collectors in transit keep their room, and count as meeting the plan.
- Half of the mass of worn panels is salvaged, and the rest is lost as dust. Whatever is scrapped is salvaged whole. Salvage goes to the planet with the most factories, counting those on their way, and preferring one that still has rock. In a tie it goes to the one nearer the sun.

### Orders
- `build` on a planned ring changes its target and keeps its place. A lower target removes nothing.
- Scrapping a ring ends its shade and its plan at once. Collectors that are already in transit still arrive.
- Moving and scrapping cost no energy. The last factories can't be scrapped.

### Endings
- The *aftermath* is the twenty decades in which nothing more is launched or scrapped, while collectors in transit land, panels wear and home's temperature follows, all as in play. It includes the launches of the 2590s. A forecast that reaches 2600 goes on through it, and a freeze there counts like any other, with its real year.
- A game that catches 90% is won only if home can stay above freezing in that light, and doesn't freeze in the aftermath. Until then play goes on, and the first hint says why. If time is up with a freeze to come, the ending gives its year, however much light is caught.
- After the game ends, the reports still work, with no hints or forecast and nothing `ahead`, and orders don't.

### Warnings
- An order, `undo` or `back` draws a warning if the game that it leads to has a freeze coming, and this one has none or a later one. A frozen home counts with its year, and an earlier `yes` excuses nothing. A decade draws one if, after it, launching nothing more would no longer avoid the freeze. Either kind blames the ring that takes the most of home's daylight in the decade that freezes it. A decade's warning supposes no more launches, for both its year and its ring.
- A decade's warning advises the first of these that leaves no freeze coming:
  1. `stop` for one plan, the last in line that would do. That needn't be the ring that it blames.
  2. `stop all`.
  3. `stop all` and "`scrap` what shades it". That's advised when scrapping every ring now would do. README.md says how to follow it.
  4. The same, now and every decade. The last turn is in 2590. If even this wouldn't do, the warning says that it's too late.
- A warning waits through reports and typing mistakes. `no`, another order, `next`, `until` or `back` drops it, even one that's refused or has nothing to take back. While it waits, `undo` is just `no`. `yes` to a `next` or an `until` plays one decade.

### Playing on and going back
- `next N` also stops early at a warning and at the end of the game. A planet that becomes both half gone and all gone in one decade is only said to be gone.
- `until YEAR` prints and warns as `next` does. A year that isn't a decade's start, later than now and no later than 2600, is a typing mistake. In a finished game, though, any decade's start from 2100 to 2600 is refused as `next` is.
- `ahead` plays the present orders on through any pause or warning, and leaves out a held-back step. It has a row for each decade's end, ten by default, stopping where the game would end. The lines below always look to the end: the planets that would run out, soonest first and then nearest the sun, and then the ending, counting the aftermath. If time would be up with 90% caught and no freeze coming, one more line says why that's no win.
- A *step* is an order carried out, the decades that one `next` or `until` played, or a decade played by `yes`. `history` and "Taken back" print each in lower case, without units, with a default 100 written out, and then `yes` if it needed one. Decades are written as `next` with the count really played, unless that `next` would pause before its last decade, and then as `until` with the year really reached. The year comes first, and after each step that passes time.
- Neither `undo` nor `back` is a step, and neither can be undone. If `back` returns to a year inside a `next` or an `until`, its earlier decades remain as one step. A year that isn't a decade's start, from 2100 to now, is a typing mistake.

### Hints and reports
- While some planet has rock, each mined-out one with factories gets a hint to `send` them on. If it has any ore, the hint says to wait until that runs low.
- The hint on unused energy is about the last decade. An order that's refused, or that leaves the split and the plans as they were, doesn't drop it. Once it's dropped, another decade brings it back, and so does taking the change back by `undo` or `back`. It says "Copy more." only when copying's share is under 100% and, as things now stand, some planet that still has rock has working factories. Those in transit or in total darkness aren't working, and nor are so few that their daylight runs less than a megaton of them. Otherwise it stops at the reason.
- Amounts are rounded down for display, apart from the "Spent" column of `energy` and the "Lost to shade" column of `light`, which go to the nearest percent.
