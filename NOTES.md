# Notes

## Open questions about the spec
SPEC.md is a short brief, so these were decided here.
- **How does a game end?** It's won when the rings catch 90% of the sunlight with a home that can stay above freezing. It's lost when home freezes, or after 50 decades.
- **Which order "would freeze" home?** With runaway growth the harm comes many turns after its cause, so there are two warnings. A change of orders draws one if, left to run, it brings on a freeze or brings one nearer. `next` draws one before a decade after which it's too late to avoid the freeze by launching nothing more.
- **Does a freeze after the game ends count?** No. The forecast stops at a win or in 2600, so a late order can leave home in light that would freeze it afterward, and draw no warning. The alternative is to forecast past the end, which would also warn of orders that can't lose the game.
- **Is light that falls on a planet "captured"?** No. Only collectors capture light, and all the rest counts as escaping.

## Rules that must always hold
1. No share of sunlight is collected twice: a ring only gets what the rings inside it let through.
2. Captured light plus escaping light equals the sun's output.
3. Every ton that I build comes from a mined body or from salvage, and no ton goes missing.
4. An order that would freeze my home draws a warning first, and does nothing until I say yes.
5. My factories never spend more energy than I have, or more on a job than the share that I gave it.

## Other rules
- The first factories are mined from Mercury. Their reactors give a steady 1 EW that isn't sunlight, so losing every ring isn't the end.
- A decade runs under the light that it begins with. Panels wear first, then the factories work, and then shipments arrive.
- Energy can't be stored. What a job doesn't spend is lost, and isn't passed to another job.
- Planets share the power in proportion to their working factories, and all use the same split. Factories work in proportion to their planet's daylight, whatever its distance from the sun, and stop when it has no rock and no ore.
- Ore stays on the planet where it is. Copying gets it before launching does.
- Launches fill the planned rings in the order that they were asked for, and replace worn panels up to each plan's target, never past it. `build` on a planned ring changes its target and keeps its place. A lower target removes nothing.
- A launch sends all that can land without taking the ring past its target, then or later. Collectors in transit keep their room, and count as meeting the plan.
- In one orbit, light meets the lower tilts first.
- Half of the mass of worn panels is salvaged, and the rest is lost as dust. Whatever is scrapped is salvaged whole.
- Salvage goes to the planet with the most factories, counting those on their way, and preferring one that still has rock. In a tie it goes to the one nearer the sun.
- Scrapping a ring ends its shade and its plan at once. Collectors that are already in transit still arrive.
- Moving and scrapping cost no energy. The last factories can't be scrapped.
- A warning blames the ring that takes the most of home's daylight in the decade that freezes it. For `next`, that supposes no more launches, as its year does.
- A warning on `next` suggests `stop` only while `stop all` would still save home. After that it suggests just `scrap`.
- A warning waits through reports and typing mistakes. `no`, another order or `next` drops it. `yes` to a `next` plays one decade.
- `next N` stops early at a warning, at the end of the game, and when a planet becomes half gone or all gone. One that does both in a decade is only said to be gone.
- A hint on unused energy is about the last decade, and is dropped once the split or the plans change.
- After the game ends, the reports still work and orders don't.
- Amounts are rounded down for display, apart from the "Spent" and "Lost to shade" columns, which go to the nearest percent.
