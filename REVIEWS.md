# Reviews

## 2027-01-08, at dd33760 (after `LENGTH`)

Tried on the built server: strangers and swapped tokens, two agents asking at once, odd numbers, times and spacing, a kill and restart through a link, a second server on the same data, a journal cut short, a disk that stops taking writes, and bursts from 2,000 terminals. Tried on the test desk, with its own clock: `LENGTH` against offers, calls, chains of bookings and outages, and the gaps that README.md and NOTES.md name. I found no wrong time or length in those.

Erlang C matched a 60-digit calculation on 1,500 random forecasts. In 18 of 99 that were built to meet the target exactly, such as `FORECAST en now 80 36 20 0`, it asked for one agent more, which is the safe side.

### Bugs, worst first

**1. Six minutes in which the running desk can't save sign out the whole floor, and erase every booking.**
- Input: amr and dina sign in, with `FORECAST ar now 2 180`. amr books a prayer an hour ahead and a meal two hours ahead. Writes then fail for six minutes, while the server keeps running. (I set its soft `RLIMIT_FSIZE` to 1 with `prlimit`, and then lifted it.) Every 20 seconds, both terminals reconnect and send `STATUS`, which gets `ERR down`.
- Right answer: once the desk can save, amr's `STATUS` gets `OK ready booked prayer …`, and both shifts go on. NOTES.md's rule 8 says that a short outage costs neither a shift nor its bookings, and these terminals were never silent. The same six minutes cost nothing if the desk is stopped, or if the disk is full as it starts.
- What it did: on reconnecting, amr was greeted with `OK ready booked prayer …`, and his `STATUS` then got `OK out`. `AGENTS` had both out, `PLAN` was empty, and `TIMES amr` ended his shift when the writes began to fail.

**2. When a full floor books at once, the desk takes over four minutes to answer, and signs out agents whose commands are waiting for it.**
- Input: 2,000 agents are signed in, each speaking one to three of 32 languages. Each language has `FORECAST language now 1080 180`, which needs 60, and the leader has sent `LENGTH meal 60`. Every terminal sends `STATUS` once a minute, at its own second. Ten book a prayer. Later the other 1,990 each send one `BOOK meal`, all at once, for three to seven hours ahead. README.md tells them to book once the whole shift is in.
- Right answer: each gets a meal, and nobody is signed out, since no terminal was silent for over a minute. A meal is never refused, and a booking stays (rules 2 and 9).
- What it did: a `BOOK` or a plain `STATUS` waited up to 269 seconds. 68 agents were signed out, with their timesheets ended minutes earlier. 64 of the `BOOK`s got `ERR signed_out`, and four of the ten confirmed prayers were gone.
- How many are lost depends on the machine, which had four cores. With 30-minute meals and 1,150 calls, it took 241 seconds and signed out one agent, or 277 while two other such desks were running. Under that load, 1,990 `REQUEST prayer`s also left 236 agents with `ERR no_offer`, though each sent `ACCEPT` as soon as the offer came. Alone, those took 67 seconds and none was lost.

**3. A leader can keep what they did out of the log.**
- Input: while amr is at prayer, mona sends 2,000 spaces followed by `REMOVE amr`, and then 2,000 spaces followed by `LENGTH prayer 45`.
- Right answer: the log says that she removed amr and set prayers to 45, or else the lines are refused. README.md says that "the log says who set what", and NOTES.md promises the same of `REMOVE`.
- What it did: both got `OK`. For each, the log has `the leader mona sent "`, spaces and `..."`, with no command.

### For the owner to decide

I saw each of these. They follow README.md and NOTES.md, but could hurt someone. Where staffing matters, amr and dina are signed in at 09:00, and Arabic needs one of them.

1. **A recall can cost a quiet terminal its shift, and so its meal.** amr books a meal for 12:00 and rests until 09:15, with his terminal quiet for the break. At 09:01 the rest is recalled for 09:03. At 09:08 he's signed out and the meal is gone, before the end that he was first given.
2. **A shorter length cuts a prayer that's already due.** After `LENGTH prayer 45`, amr is granted a prayer during a call. The leader sets 10 again at 09:03, and when the call ends he gets 10 minutes. This is NOTES.md's open question.
3. **`LENGTH` gives no warning when it empties a language.** amr books a prayer for 12:00, and dina is given 12:10 for her meal. `LENGTH prayer 45` gets a plain `OK`, and Arabic has nobody from 12:10 to 12:40, which is the ticket's own story.
4. **A long prayer can be refused, even to a leader.** With a meal booked for 09:30 and prayers of 45 minutes, `REQUEST prayer` and `GRANT amr prayer` both get `has_booking`.
5. **A repeated `BACK` uses up the next break.** If amr's meal follows his prayer, two `BACK`s leave him with `meal=0` and no booking.
6. **`CANCEL` refuses a time that `PLAN` gave.** A prayer that's granted during a call is listed with seconds, as `…T06:13:19+02:00`. With a second booking, plain `CANCEL` says to give the kind and the time, and that time gets `bad_time`. The terminal has to zero the seconds.
7. **Agents can empty a language at will.** Both get `BOOK meal now now`, and amr gets another straight after `BACK`. Such a `BOOK` also recalls a colleague's rest.
8. **A dead terminal is credited with a break.** amr is last heard at 09:00, with a 60-minute meal booked for 09:04. His timesheet runs to 10:04, with `meal=3600`. Without the meal, he still counts as staff until 09:05, so dina is granted a rest at 09:04.
9. **`REQUEST rest` gives up a prayer that's on offer,** and the reply doesn't say so.
10. **A mistyped length can't be taken back from a running break.** After `LENGTH prayer 54` and at once `LENGTH prayer 45`, amr keeps 54 minutes.
11. **`REPORT` doesn't show an outage.** If the forecast needs three agents only while the desk is down, it gets `OK 0`, as on a day with no shortfall.
