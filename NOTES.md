# Notes

## Open questions about the spec
- Should the advice to "`scrap` what shades it" name the rings? It's given in the ticket's words, just when scrapping every ring would do. But `home` doesn't list a ring while another takes its light first, so scrapping only the rings listed at first may not save home. In the quick game, after its first 11 lines, `build 0.8 30`, `yes`, `until 2600`, `yes` and `next`, it lists 0.3 AU, 90° only once 0.3 AU, 60° is down, and that has to go too. So rule 13 takes the words to mean scrapping until `home` lists none. Until it's enough, the DANGER line stays.

## Rules that must always hold
1. No share of sunlight is collected twice: a ring only gets what the rings inside it let through.
2. Captured light plus escaping light equals the sun's output.
3. Every ton that I build comes from a mined body or from salvage, and no ton goes missing.
4. An order that would freeze my home, during the game or in its aftermath, draws a warning first, and does nothing until I say yes. Once I've accepted a freeze, an order that brings it no nearer needs only the DANGER line.
5. My factories never spend more energy than I have, or more on a job than the share that I gave it.
6. I'm never told that I've won, or that home is still alive, when what I've already launched will freeze it.
7. A warning on `next` or `until` tells me how to save home just when home can still be saved by playing on.
8. After I go back, every report is exactly as it was then, and the game plays on as if the rest had never happened.
9. My `history`, typed into a new game, gives exactly this game, apart from a waiting warning.
10. What `ahead` shows is what happens if I give no more orders.
11. `until` leaves the planets, the rings and home just as playing those decades one at a time would.
12. `until` reaches the year that I gave, unless a warning or the end of the game comes first, and it never goes past any of the three.
13. If I do just what a warning says will save home, and give no other orders, home doesn't freeze, during the game or after it.
14. A hint on unused energy is never shown if my split or plans have changed since the decade that it's about.

## Other rules
- The *aftermath* is the twenty decades in which nothing more is launched or scrapped, while collectors in transit land, panels wear and home's temperature follows, all as in play.
- A game is won when the rings catch 90% of the sunlight, home can stay above freezing in that light, and it doesn't freeze in the aftermath. If only the aftermath stands in the way, play goes on, and the first hint says so. It's lost when home freezes, and time is up in 2600.
- A forecast that reaches 2600 goes on through the aftermath, which includes the launches of the 2590s. A freeze there counts like any other, with its real year. If time is up with one to come, the ending gives its year, however much light is caught.
- There are two warnings. A change of orders draws one if, left to run, it brings on a freeze or brings one nearer. `next` draws one before a decade after which it's too late to avoid the freeze by launching nothing more.
- `undo` and `back` draw an order's warning, in the same words, if the game returned to has a freeze coming and this one has none, or a later one. A frozen home counts with its year, and an earlier `yes` excuses nothing.
- Only collectors capture light. All the rest counts as escaping, even what falls on a planet.
- The first factories are mined from Mercury. Their reactors give a steady 1 EW that isn't sunlight, so losing every ring isn't the end.
- A decade runs under the light that it begins with. Panels wear first, then the factories work, and then shipments arrive.
- Energy can't be stored. What a job doesn't spend is lost, and isn't passed to another job.
- Planets share the power in proportion to their working factories, and all use the same split. Factories work in proportion to their planet's daylight, whatever its distance from the sun, and stop when it has no rock and no ore.
- Ore stays on the planet where it is. Copying gets it before launching does.
- Launches fill the planned rings in the order that they were asked for, and replace worn panels up to each plan's target, never past it. `build` on a planned ring changes its target and keeps its place. A lower target removes nothing.
- A launch sends all that can land without taking the ring past its target, then or later. Collectors in transit keep their room, and count as meeting the plan.
- In one orbit, light meets the lower tilts first.
- Half of the mass of worn panels is salvaged, and the rest is lost as dust. Whatever is scrapped is salvaged whole.
- Salvage goes to the planet with the most factories, counting those on their way, and preferring one that still has rock. In a tie it goes to the one nearer the sun.
- Scrapping a ring ends its shade and its plan at once. Collectors that are already in transit still arrive.
- Moving and scrapping cost no energy. The last factories can't be scrapped.
- A warning blames the ring that takes the most of home's daylight in the decade that freezes it. For `next`, that supposes no more launches, as its year does.
- While `stop all` would still save home, a warning on `next` names the last plan in line whose `stop` alone leaves no freeze coming, counting the aftermath. That needn't be the ring that it blames. If no one plan would do, it says `stop all`.
- Once stopping isn't enough, a warning suggests `stop all` and `scrap` together. It says to scrap now and every decade, unless `stop all` and scrapping every ring now would leave no freeze coming. It says that it's too late if home would freeze even with all launches stopped and every ring scrapped at this turn and each one left. The last turn is in 2590.
- A warning waits through reports and typing mistakes. `no`, another order, `next`, `until` or `back` drops it, even one that's refused or has nothing to take back. While it waits, `undo` is just `no`. `yes` to a `next` or an `until` plays one decade.
- `next N` stops early at a warning, at the end of the game, and when a planet becomes half gone or all gone. One that does both in a decade is only said to be gone.
- `until YEAR` plays until that year begins. It prints, warns and stops as `next` does, but never pauses for a planet. A year that isn't a decade's start, later than now and no later than 2600, is a typing mistake. In a finished game, though, any decade's start from 2100 to 2600 is refused as `next` is.
- While some planet has rock, each mined-out one with factories gets a hint to `send` them on. If it has any ore, the hint says to wait until that runs low.
- A hint on unused energy is about the last decade, and is dropped once an order changes the split or the plans. It stays dropped until another decade is played, even if later orders restore them. An order that's refused, or that leaves both as they were, doesn't drop it, and taking the change back by `undo` or `back` brings it back.
- That hint says "Copy more." only when copying's share is under 100% and, as things now stand, some planet that still has rock has working factories. Those in transit or in total darkness aren't working, and nor are so few that their daylight runs less than a megaton of them. Otherwise it stops at the reason.
- `ahead` plays the present orders on through any pause or warning, and leaves out a held-back step. It has a row for each decade's end, ten by default, stopping where the game would end. The lines below always look to the end: the planets that would run out, soonest first and then nearest the sun, and then the ending, counting the aftermath. If time would be up with 90% caught and no freeze coming, one more line says why that's no win.
- A *step* is an order carried out, the decades that one `next` or `until` played, or a decade played by `yes`. `history` prints each in lower case, without units, with a default 100 written out and the count that `next` really played, and then `yes` if it needed one. The year comes first, and after each step that passes time.
- `history` and "Taken back" write an `until` as `next` with the count really played, unless that `next` would pause before its last decade. Then they write `until` with the year really reached.
- A line whose first non-blank character is `#` is ignored, like a blank one.
- `undo` takes back the last step. `back YEAR` returns to that year's start, before any orders given in it, and if that's inside a `next` or an `until`, its earlier decades remain as one step. Neither is a step, and neither can be undone. A year that isn't a decade's start, from 2100 to now, is a typing mistake.
- After the game ends, the reports still work, with no hints or forecast and nothing `ahead`, and orders don't. `undo` and `back` work after any ending, and play resumes.
- Amounts are rounded down for display, apart from the "Spent" column of `energy` and the "Lost to shade" column of `light`, which go to the nearest percent.
