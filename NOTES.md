# Notes

## Open questions
- **Which breaks are protected?** SPEC.md doesn't say. Here meal and prayer are, and rest is optional.
- **May a protected break be put off?** Here it may, once, when it's asked for: a prayer by up to 15 minutes and a meal by up to an hour. It's never refused for demand.
- **What does override mode override?** SPEC.md gives its rules with no exception, so they hold in this mode too. Leaders take over the granting of rests, and may replace the forecast's required staffing with a number of their own.
- **How many breaks may an agent take?** SPEC.md gives no allowance, so there's none, even for protected breaks. Leaders can see the time that each kind took.
- **Are the lengths and the service target right?** A meal of 30 minutes, a rest of 15, a prayer of 10, and 80% of calls answered in 20 seconds are our choices.

## Rules that must always hold
1. A rest never takes a language below its required staffing.
2. My meal or prayer break is never refused, canceled or cut short for demand, even by a leader.
3. A bilingual agent counts toward one language at a time, and only toward one that they speak.
4. My times in each state add up to the time that I was signed in.
5. What the desk has confirmed is still so after a crash.
6. Only my terminal speaks for me, and only a leader can do a leader's work.
