# Notes

## Open questions
- Has an offered rest been "canceled" when a leader's `GRANT` of a meal or a prayer replaces it? For plain `CANCEL` it has, for now. Otherwise an agent in a call who declined the rest just then would give up the granted break, against rule 15.

## Rules that must always hold
1. A rest never takes a language below its required staffing.
2. My meal or prayer break is never refused, canceled or cut short for demand, even by a leader.
3. A bilingual agent counts toward one language at a time, and only toward one that they speak.
4. My times in each state add up to the time that I was signed in.
5. A crash loses nothing that the desk has confirmed.
6. Only my terminal speaks for me, and only a leader can do a leader's work.
7. A rest is only lengthened by minutes in which its agent can be spared, and never past its original end or a leader's recall.
8. A short outage costs me neither my shift nor my bookings, if my terminal is back in time.
9. A break that I've booked stays booked until it starts, I cancel it, my shift ends, or a leader recalls that rest.
10. My rest never starts if it would run into my own meal or prayer.
11. Each of my meals and prayers is as safe as if it were my only one: it isn't put off or canceled for demand, and no colleague's rest relies on me during it.
12. The desk plans everyone's breaks around the length that each will really have.
13. If my terminal keeps in touch, neither a busy desk nor a short failure to save costs me my shift or my bookings.
14. Nobody can shorten my meal or prayer once it's on offer or due within the hour, and no colleague's rest relies on me during any of it.
15. Declining an offer never costs me a booking, even if I'm late or do it twice.

## Other rules
Staffing
- An agent counts as staff while ready, in a call or in wrap-up. One who's spare counts toward the first of their languages.
- An agent can be spared if no more places would be empty without them, once bilingual agents are moved. So a short language only keeps in those who help it.
- If two languages need the same agent, the first in the alphabet gets them, and the other shows the shortfall.
- A forecast holds until the language's next one. Taking back the current one brings back the one before it. A language with no forecast needs nobody.

Breaks
- Meals and prayers are protected. One may be put off once, when it's asked for.
- The owner has settled README.md's lengths and its 80/20 target. There's no allowance of breaks for now.
- When a leader lowers a length, a meal or a prayer keeps the one that it has if it's running, on offer, overdue or booked for at most 60 minutes ahead, even if that length was a mistake. It keeps it through `ACCEPT`, `GRANT`, a restart and any further lowering, and still gains from a longer one. One that's canceled or lapses passes nothing on to a new one.
- `LENGTH` is never refused for demand, or because an agent's bookings would then overlap. Meals and prayers go ahead, and rests wait or are recalled.
- A call follows ready, and wrap-up follows a call. So an agent passes through ready between calls, where a break that's due starts.
- An agent can hold several bookings, besides one offer and one running break. `BOOK`, `REQUEST` and `GRANT` never drop a booking.
- Asking for a kind that's already booked in the window changes nothing, except that `GRANT` brings the first such booking forward. For `REQUEST` and `GRANT`, the window runs from now to the kind's longest wait. An overdue booking counts as one for now.
- Such a repeated `BOOK` or `REQUEST` is answered even during a break, in override mode or with a full plan. So is a `REQUEST` for the kind that's running or on offer, and a `BOOK` from this minute for the kind that's running.
- A new break from `REQUEST` replaces the offer, and `BOOK` leaves it standing. A new one from `GRANT` replaces an offer of a rest or of the same kind. While a meal or a prayer is on offer, `GRANT` of another kind gets `has_offer`.
- A new break, or one brought forward, never overlaps the agent's own offered or booked meal or prayer, nor a rest another of their rests, going by when those are now expected. If no time is clear, the answer is `has_booking`. A meal or a prayer may take the time of the agent's own rest.
- `GRANT` leaves an overdue booking its time. If that's a rest, it still has to be clear and to fit.
- `BOOK` gives the first of these that applies: `bad_period`, `override`, `signed_out`, `on_break`, `plan_full`, `has_booking`, `no_room`.
- Each booking counts as an absence. A meal or a prayer that the agent's earlier break holds up is expected to follow straight after it.
- Of an agent's due breaks, meals and prayers start first, by booked time. The next can start at `BACK`, at its full length.
- An offer can be accepted during a break, but plain `CANCEL` then gets `on_break`.
- Once an offer has lapsed, or been canceled or recalled, `ACCEPT` gets `no_offer` until a `REQUEST` gives a new break. Otherwise, with nothing on offer, it shows the break that was last accepted, or else one that's running or whose time has come, or else gets `no_offer`.
- Once an offer has lapsed, or been canceled, recalled or replaced by a `GRANT` of another kind, plain `CANCEL` gets `several` where it would have given up a booking. That lasts until a `REQUEST` gives the agent a new break, or their shift ends.
- A meal or a prayer that fits nowhere gets the earliest clear time at which the fewest places would be empty, on average. That counts the agent's language and those that compete with it for bilingual agents, and leaves out rests that haven't begun, since they would wait. So it's granted at once if waiting wouldn't help.
- An offer holds its slot for two minutes. That time, a break's end and a recall are all rounded to the nearest minute.
- A booked rest that no longer fits stays booked, past its time, until it does. Those booked for earlier go first. It also waits while it would run into its agent's offered or booked meal or prayer. While it waits it holds the next 15 minutes, and no later slot.
- A recall gives at least two minutes' notice, in which a language can be short. Whoever has the least rest left is recalled first.
- Until a recalled rest's shortened end comes, the agent gets back each following minute in which they can be spared, up to the first in which they can't. That happens as soon as there's room, in either mode. `recalled` goes once the rest is whole, and it can be recalled again.
- The rest with the latest original end is given back first, and of two the first name in the alphabet. That comes before starting a booked rest, and never cuts short a running one.
- `RECALL` gets `protected` during a meal or a prayer, even if a rest is booked, and also if the agent holds only meals and prayers.
- A leader's `RECALL` is never undone, even if the desk had recalled that rest already. Nor is a recall that was saved before rests were given back.
- An agent who's late stays on their break, and is expected to be away for 15 minutes more.
- Override mode is for the whole desk, and lasts until a leader ends it, even through a restart. SPEC.md's rules hold in it. Rests that were offered or booked before it still stand. The log says which leader did what in it.

Shifts and records
- Five minutes with no accepted command signs an agent out, as of their last one. During a break, that's counted from when it should end. It applies even if the desk's clock jumped.
- An agent isn't silent while a line of theirs waits for the desk. If it's answered while the desk is more than a second or so behind, their silence counts from the answer, even if that's a rejection or the line was a greeting.
- If an agent's five minutes run out while the desk is behind, they stay signed in and count as staff until it has dealt with every line that came in that time. No break of theirs starts meanwhile. If none of those lines was theirs, they're then signed out as of their last command.
- Each time that the desk starts, an agent who has been silent for under 30 minutes isn't signed out for another five. If a command of theirs is accepted by then, their shift and booking go on, and the gap counts toward the state that they were in. Otherwise they're signed out as of when the silence began. Anyone who has been silent for 30 minutes is signed out at the start.
- Meanwhile, one who has been silent for five minutes is *missing*. They count toward no language, now or in the time ahead, and no break of theirs starts until they're heard, even one that a leader grants.
- If a missing agent's first command is a `REQUEST` or a `BOOK`, its time is chosen before their return gives any rest back.
- Once `LENGTH` has lengthened a break, silence counts from its new end, even for an agent who was missing. It doesn't save a shift whose five minutes had already run out.
- Time in which the desk can't save is an outage too, whether it's starting or running. It counts as starting again when it next saves a change, which it tries at each command and at least once a minute.
- Signing out, in any way, ends the agent's break and every booking, even a meal or a prayer. A leader's `REMOVE` signs the agent out, and in either mode the log says which leader sent it.
- The log shows a leader's command with single spaces, and its number with no leading zeros, however the line was padded.
- A name stands for one person, so enrolling it again brings back its shifts.
- If the clock is set back, timesheets and open shortfalls stand still until it has caught up. Breaks keep their times by the clock, a rest is given back no more than 15 minutes ahead, and silence is counted from the new time.
- A shortfall is measured against the staffing in force, which may be a leader's own number. A new row starts when any of its numbers changes. One that's open when the desk stops lasts until it's running again.
- Shortfalls aren't merged, however brief, or dated back to when a silent terminal was last heard.

Limits
- There's room for 2,000 agents, 32 languages in demand, and 3,000 forecasts for each, besides the latest 100 that are over. A language is in demand until all its forecasts are taken back. A forecast has up to 100,000 calls an hour of up to two hours each, and a target of 1% to 99% within up to an hour.
- 200 shifts are kept for each name, even once its agent is removed. The shortest makes room for a new one if it's under a minute, or if all are from the last 60 days. Otherwise the oldest does.
- The latest 200,000 shortfalls are kept. A report of over 10,000 rows is refused.
- An agent may send 120 commands a minute, and a terminal's token may have eight connections at once. A connection is closed after an hour of silence. During a meal or a prayer, a terminal also gets the time that `LENGTH` added to that break.
