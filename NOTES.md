# Notes

## Rules that must always hold
1. A rest never takes a language below its required staffing. It's only lengthened by minutes in which its agent can be spared, and never past its original end or a leader's recall.
2. None of my meals or prayers is refused for demand. Once it has a time, it isn't put off, canceled or cut short for demand, even by a leader, and no colleague's rest relies on me during any of it. Nobody can shorten it once it's on offer or due within the hour.
3. A break that I've booked stays booked until it starts, I cancel it, my shift ends, or a leader recalls that rest. Declining an offer never costs me a booking, even if I'm late or do it twice.
4. My rest never starts if it would run into my own meal or prayer.
5. The desk plans everyone's breaks around the length that each will really have.
6. If my terminal keeps in touch, or is back in time, neither a busy desk nor a short outage costs me my shift or my bookings. A failure to save is an outage too.
7. A bilingual agent counts toward one language at a time, and only toward one that they speak.
8. My times in each state add up to the time that I was signed in.
9. A crash loses nothing that the desk has confirmed.
10. Only my terminal speaks for me, and only a leader can do a leader's work.

## Other rules
README.md says what *silent*, *outage*, *missing* and *held* mean.

Staffing
- An agent counts as staff while ready, in a call or in wrap-up. One who's spare counts toward the first of their languages.
- An agent can be spared if no more places would be empty without them, once bilingual agents are moved. So a short language only keeps in those who help it.
- If two languages need the same agent, the first in the alphabet gets them, and the other shows the shortfall.
- A forecast holds until the language's next one. Taking back the current one brings back the one before it. A language with no forecast needs nobody.

Breaks
- A meal or a prayer that kept its length when a leader lowered it goes on keeping it through `ACCEPT`, `GRANT`, a restart and any further lowering. One that's canceled or lapses passes nothing on to a new one.
- `LENGTH` is never refused for demand, or because an agent's bookings would then overlap.
- A call follows ready, and wrap-up follows a call. So an agent passes through ready between calls, where a break that's due starts.
- Besides their bookings, an agent can have one offer and one running break.
- In telling whether a kind is already booked, the window of a `REQUEST` or a `GRANT` runs from now to the kind's longest wait. An overdue booking counts as one for now.
- A `BOOK` or a `REQUEST` for a kind that's already booked in its window is answered even during a break, in override mode or with a full plan. So is a `REQUEST` for the kind that's running or on offer, and a `BOOK` from this minute for the kind that's running.
- A new break from `REQUEST` replaces the offer, and `BOOK` leaves it standing. A new one from `GRANT` replaces an offer of a rest or of the same kind. While a meal or a prayer is on offer, `GRANT` of another kind gets `has_offer`.
- A break that `GRANT` brings forward keeps clear of the agent's others, as a new one does. That goes by when they're now expected, and includes an offer that still stands.
- `GRANT` leaves an overdue booking its time. If that's a rest, it still has to be clear and to fit.
- `BOOK` gives the first of these that applies: `bad_period`, `override`, `signed_out`, `on_break`, `plan_full`, `has_booking`, `no_room`.
- Each booking counts as an absence. A meal or a prayer that the agent's earlier break holds up is expected to follow straight after it.
- An agent's due meals and prayers start in the order of their booked times. A break that starts at `BACK` has its full length.
- An offer can be accepted during a break, but plain `CANCEL` then gets `on_break`.
- Once an offer has lapsed, or been canceled or recalled, `ACCEPT` gets `no_offer` until a `REQUEST` gives a new break. Otherwise, with nothing on offer, it shows the break that was last accepted, or else one that's running or whose time has come, or else gets `no_offer`.
- For plain `CANCEL`, an offered rest that a `GRANT` of a meal or a prayer replaces counts as canceled. `ACCEPT` then goes by the rule for nothing on offer, so it can show the granted break.
- A meal or a prayer that fits nowhere gets the earliest clear time at which the fewest places would be empty, on average. That counts the agent's language and those that compete with it for bilingual agents, and leaves out rests that haven't begun, since they would wait. So it's granted at once if waiting wouldn't help.
- An offer holds its slot for two minutes. That time and a break's end are rounded to the nearest minute.
- Of the rests that are waiting for room, those booked for earlier go first. A rest also waits if it would run into a meal or a prayer that its agent has only been offered. While it waits it holds the next 15 minutes, and no later slot.
- A recall's notice is two minutes, rounded to the nearest minute, so it's from 91 to 150 seconds. A language can be short during it. Whoever has the least rest left is recalled first.
- Until a recalled rest's shortened end comes, the agent gets back each following minute in which they can be spared, up to the first in which they can't. That happens as soon as there's room, in either mode. `recalled` goes once the rest is whole, and it can be recalled again.
- The rest with the latest original end is given back first, and of two the first name in the alphabet. That comes before starting a booked rest, and never cuts short a running one.
- `RECALL` gets `protected` during a meal or a prayer, even if a rest is booked, and also if the agent holds only meals and prayers.
- A leader's `RECALL` is never undone, even if the desk had recalled that rest already. Nor is a recall that was saved before rests were given back.
- An agent who's late stays on their break, and is expected to be away for 15 minutes more.
- Override mode is for the whole desk, and lasts until a leader ends it, even through a restart. Rests that were offered or booked before it still stand. The log says which leader did what in it.

Shifts and records
- Only a command that's accepted ends a silence. A silent agent is signed out as of their last one, or as of their break's end if that's later, even if it's the desk's clock that jumped.
- If a terminal's line is answered while the desk is more than a second or so behind, its silence counts from the answer, even if that's a rejection or the line was a greeting.
- A held agent counts as staff until the desk has dealt with every line that came in their five minutes, and no break of theirs starts meanwhile. If none of those lines was theirs, they're then signed out as of their last command.
- If an agent is heard in time after an outage, the gap counts toward the state that they were in. Each outage gives five minutes afresh, and anyone who has been silent for 30 minutes is signed out as it ends.
- A missing agent counts toward no language, now or in the time ahead, and no break of theirs starts until they're heard, even one that a leader grants.
- If a missing agent's first command is a `REQUEST` or a `BOOK`, its time is chosen before their return gives any rest back.
- Once `LENGTH` has lengthened a break, silence counts from its new end, even for an agent who was missing. It doesn't save a shift whose five minutes had already run out.
- An outage ends when the desk next saves a change, which it tries at each command and at least once a minute.
- Signing out, in any way, also ends a running break, even a meal or a prayer. A leader's `REMOVE` signs the agent out, and in either mode the log says which leader sent it.
- The log shows a leader's command with single spaces, and its number with no leading zeros, however the line was padded.
- If the clock is set back, a timesheet can run back as far as its last change of state, and an open shortfall to its start. Breaks keep their times by the clock, a rest is given back no more than 15 minutes ahead, and silence is counted from the new time.
- A shortfall is measured against the staffing in force, which may be a leader's own number. A new row starts whenever any of its numbers changes, however briefly, and a silent agent counts as staff in it until they're signed out or missing. One that's open when the desk stops lasts until it's running again.

Limits
- There's room for 2,000 agents, 32 languages in demand, and 3,000 forecasts for each, besides the latest 100 that are over. A language is in demand until all its forecasts are taken back. A forecast has up to 100,000 calls an hour of up to two hours each, and a target of 1% to 99% within up to an hour.
- 200 shifts are kept for each name, even once its agent is removed. The shortest makes room for a new one if it's under a minute, or if all are from the last 60 days. Otherwise the oldest does.
- The latest 200,000 shortfalls are kept. A report of over 10,000 rows is refused.
- An agent may send 120 commands a minute, and a terminal's token may have eight connections at once. A connection is closed after an hour of silence. During a meal or a prayer, a terminal also gets the time that `LENGTH` added to that break.
