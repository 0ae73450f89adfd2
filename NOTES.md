# Notes

## Open questions
- **Which breaks are protected?** SPEC.md doesn't say. Here meal and prayer are, and rest is optional.
- **May a protected break be put off?** Here it may, once, when it's asked for: a prayer by up to 15 minutes and a meal by up to an hour. It's never refused for demand.
- **What does override mode override?** SPEC.md gives its rules with no exception, so they hold in this mode too. Leaders take over the granting of rests, and may replace the forecast's required staffing with a number of their own.
- **How many breaks may an agent take?** SPEC.md gives no allowance, so there's none, even for protected breaks. Leaders can see the time that each kind took.
- **Are the lengths and the service target right?** A meal of 30 minutes, a rest of 15, a prayer of 10, and 80% of calls answered in 20 seconds are our choices.
- **Should a recall be taken back once it isn't needed?** Here it stands. An agent is late from the very second that their break ends, so if a prayer is booked for that minute, a third agent's rest can be cut short though the first is back at once. The desk could lift such a recall, or allow a minute's grace.
- **May a leader remove an agent who's on a meal or a prayer?** Here `REMOVE` ends the break and isn't logged, and the name can be enrolled again at once. It could be refused until the break is over, leaving `TOKEN` to cut off a terminal.
- **May a removed agent's name go to someone else?** Here it may, and their `TIMES` then lists the earlier agent's shifts. Such a name could be refused, or start with no shifts.
- **Should an outage of five minutes sign agents out?** Here it does, and their booked meals and prayers go too. Silence could be counted from the restart, which would count the outage as work.
- **Should a shortfall begin when a silent terminal was last heard?** Here it begins five minutes later, though the agent's timesheet ends at the earlier time. It could be dated back.
- **Should a rest that's waiting hold the next free slot?** Here it only holds the next 15 minutes. So a colleague may be offered the end of a peak, and then have to wait behind it. It could be booked again for a new time.
- **Should the report merge brief shortfalls?** Here each change has a row. On a short floor, a terminal that signs in or out each second makes the day's report too long in under three hours, and pushes out all older rows in under three days. One row a minute would bound that, with less detail.

## Rules that must always hold
1. A rest never takes a language below its required staffing.
2. My meal or prayer break is never refused, canceled or cut short for demand, even by a leader.
3. A bilingual agent counts toward one language at a time, and only toward one that they speak.
4. My times in each state add up to the time that I was signed in.
5. A crash loses nothing that the desk has confirmed.
6. Only my terminal speaks for me, and only a leader can do a leader's work.

## Other rules
Staffing
- An agent counts as staff while ready, in a call or in wrap-up. One who's spare counts toward the first of their languages.
- An agent can be spared if no more places would be empty without them, once bilingual agents are moved. So a short language only keeps in those who help it.
- If two languages need the same agent, the first in the alphabet gets them, and the other shows the shortfall.
- A forecast holds until the language's next one. Taking back the current one brings back the one before it. A language with no forecast needs nobody.

Breaks
- A call follows ready, and wrap-up follows a call. So an agent passes through ready between calls, where a break that's due starts.
- An agent has one break at a time. Asking for the same kind again changes nothing. Asking for another replaces an offer or a booked rest, but a booked meal or prayer has to be canceled first. A leader's `GRANT` replaces a rest that hasn't begun, and can only bring forward a meal or a prayer that's offered or booked.
- A meal or a prayer that fits nowhere gets the earliest time at which the fewest places would be empty, on average. That counts the agent's language and those that compete with it for bilingual agents, and leaves out rests that haven't begun, since they would wait. So it's granted at once if waiting wouldn't help.
- An offer holds its slot for two minutes. That time, a break's end and a recall are all rounded to the nearest minute.
- A booked rest that no longer fits stays booked, past its time, until it does. Those booked for earlier go first.
- A recall gives at least two minutes' notice, in which a language can be short. Whoever has the least rest left is recalled first, and a recall isn't taken back.
- An agent who's late stays on their break, and is expected to be away for 15 minutes more.
- Override mode is for the whole desk, and lasts until a leader ends it, even through a restart. Rests that were offered or booked before it still stand. The log says which leader did what in it.

Shifts and records
- Five minutes with no accepted command signs an agent out, as of their last one. During a break, that's counted from when it should end. It applies even if the desk was down meanwhile, or its clock jumped.
- Signing out, in any way, ends the agent's break or booking, even a meal or a prayer. A leader's `REMOVE` signs the agent out.
- If the clock is set back, timesheets and open shortfalls stand still until it has caught up. Breaks keep their times by the clock, and silence is counted from the new time.
- A shortfall is measured against the staffing in force, which may be a leader's own number. A new row starts when any of its numbers changes. One that's open when the desk stops lasts until it's running again.

Limits
- There's room for 2,000 agents, 32 languages in demand, and 3,000 forecasts for each, besides the latest 100 that are over. A language is in demand until all its forecasts are taken back. A forecast has up to 100,000 calls an hour of up to two hours each, and a target of 1% to 99% within up to an hour.
- 200 shifts are kept for each name, even once its agent is removed. The shortest makes room for a new one if it's under a minute, or if all are from the last 60 days. Otherwise the oldest does.
- The latest 200,000 shortfalls are kept. A report of over 10,000 rows is refused.
- An agent may send 120 commands a minute, and a terminal's token may have eight connections at once. A connection is closed after an hour of silence.
