# Notes

## Open questions about the spec
SPEC.md is a short brief, so these were decided here.
- **How does a game end?** It's won when the rings catch 90% of the sunlight with a home that can stay above freezing. It's lost when home freezes, or after 50 decades.
- **Which order "would freeze" home?** With runaway growth the harm comes many turns after its cause, so there are two warnings. A change of orders draws one if, left to run, it brings on a freeze or brings one nearer. `next` draws one before a decade after which it's too late to avoid the freeze by launching nothing more.
- **Is light that falls on a planet "captured"?** No. Only collectors capture light, and all the rest counts as escaping.

## Rules that must always hold
1. No share of sunlight is collected twice: a ring only gets what the rings inside it let through.
2. Captured light plus escaping light equals the sun's output.
3. Every ton that I build comes from a mined body or from salvage, and no ton goes missing.
4. An order that would freeze my home draws a warning first, and does nothing until I say yes.
5. My factories never spend more energy than I have, or more on a job than the share that I gave it.
