# Reviews

## 2027-01-08, at dd33760 (after `LENGTH`)

Tried on the built server: strangers and swapped tokens, two agents asking at once, odd numbers, times and spacing, a kill and restart through a link, a second server on the same data, a journal cut short, a disk that stops taking writes, and bursts from 2,000 terminals. Tried on the test desk, with its own clock: `LENGTH` against offers, calls, chains of bookings and outages, and the gaps that README.md and NOTES.md name. I found no wrong time or length in those.

Erlang C matched a 60-digit calculation on 1,500 random forecasts. In 18 of 99 that were built to meet the target exactly, such as `FORECAST en now 80 36 20 0`, it asked for one agent more, which is the safe side.

### Bugs, worst first

**1. Six minutes in which the running desk can't save sign out the whole floor, and erase every booking.**
- Input: amr and dina sign in, with `FORECAST ar now 2 180`. amr books a prayer an hour ahead and a meal two hours ahead. Writes then fail for six minutes, while the server keeps running. (I set its soft `RLIMIT_FSIZE` to 1 with `prlimit`, and then lifted it.) Every 20 seconds, both terminals reconnect and send `STATUS`, which gets `ERR down`.
- Right answer: once the desk can save, amr's `STATUS` gets `OK ready booked prayer …`, and both shifts go on. NOTES.md's rule 8 says that a short outage costs neither a shift nor its bookings, and these terminals were never silent. The same six minutes cost nothing if the desk is stopped, or if the disk is full as it starts.
- What it did: on reconnecting, amr was greeted with `OK ready booked prayer …`, and his `STATUS` then got `OK out`. `AGENTS` had both out, `PLAN` was empty, and `TIMES amr` ended his shift when the writes began to fail.

**2. When a full floor books at once, the desk takes over four minutes to answer, and signs out agents whose commands are waiting for it.**
- Input: 2,000 agents are signed in, each speaking one to three of 32 languages. Each language has `FORECAST language now 1080 180`, which needs 60, and the leader has sent `LENGTH meal 60`. Every terminal sends `STATUS` once a minute, at its own second. Ten book a prayer. Later the other 1,990 each send one `BOOK meal`, all at once, for three to seven hours ahead. README.md tells them to book once the whole shift is in.
- Right answer: each gets a meal, and nobody is signed out, since no terminal was silent for over a minute. A meal is never refused, and a booking stays (rules 2 and 9).
- What it did: a `BOOK` or a plain `STATUS` waited up to 269 seconds. 68 agents were signed out, with their timesheets ended minutes earlier. 64 of the `BOOK`s got `ERR signed_out`, and four of the ten confirmed prayers were gone.
- How many are lost depends on the machine, which had four cores. With 30-minute meals and 1,150 calls, it took 241 seconds and signed out one agent, or 277 while two other such desks were running. Under that load, 1,990 `REQUEST prayer`s also left 236 agents with `ERR no_offer`, though each sent `ACCEPT` as soon as the offer came. Alone, those took 67 seconds and none was lost.

**3. A leader can keep what they did out of the log.**
- Input: while amr is at prayer, mona sends 2,000 spaces followed by `REMOVE amr`, and then 2,000 spaces followed by `LENGTH prayer 45`.
- Right answer: the log says that she removed amr and set prayers to 45, or else the lines are refused. README.md says that "the log says who set what", and NOTES.md promises the same of `REMOVE`.
- What it did: both got `OK`. For each, the log has `the leader mona sent "`, spaces and `..."`, with no command.

### For the owner to decide

I saw each of these. They follow README.md and NOTES.md, but could hurt someone. Where staffing matters, amr and dina are signed in at 09:00, and Arabic needs one of them.

1. **A recall can cost a quiet terminal its shift, and so its meal.** amr books a meal for 12:00 and rests until 09:15, with his terminal quiet for the break. At 09:01 the rest is recalled for 09:03. At 09:08 he's signed out and the meal is gone, before the end that he was first given.
2. **A shorter length cuts a prayer that's already due.** After `LENGTH prayer 45`, amr is granted a prayer during a call. The leader sets 10 again at 09:03, and when the call ends he gets 10 minutes. This is NOTES.md's open question.
3. **`LENGTH` gives no warning when it empties a language.** amr books a prayer for 12:00, and dina is given 12:10 for her meal. `LENGTH prayer 45` gets a plain `OK`, and Arabic has nobody from 12:10 to 12:40, which is the ticket's own story.
4. **A long prayer can be refused, even to a leader.** With a meal booked for 09:30 and prayers of 45 minutes, `REQUEST prayer` and `GRANT amr prayer` both get `has_booking`.
5. **A repeated `BACK` uses up the next break.** If amr's meal follows his prayer, two `BACK`s leave him with `meal=0` and no booking.
6. **`CANCEL` refuses a time that `PLAN` gave.** A prayer that's granted during a call is listed with seconds, as `…T06:13:19+02:00`. With a second booking, plain `CANCEL` says to give the kind and the time, and that time gets `bad_time`. The terminal has to zero the seconds.
7. **Agents can empty a language at will.** Both get `BOOK meal now now`, and amr gets another straight after `BACK`. Such a `BOOK` also recalls a colleague's rest.
8. **A dead terminal is credited with a break.** amr is last heard at 09:00, with a 60-minute meal booked for 09:04. His timesheet runs to 10:04, with `meal=3600`. Without the meal, he still counts as staff until 09:05, so dina is granted a rest at 09:04.
9. **`REQUEST rest` gives up a prayer that's on offer,** and the reply doesn't say so.
10. **A mistyped length can't be taken back from a running break.** After `LENGTH prayer 54` and at once `LENGTH prayer 45`, amr keeps 54 minutes.
11. **`REPORT` doesn't show an outage.** If the forecast needs three agents only while the desk is down, it gets `OK 0`, as on a day with no shortfall.

## 2027-01-08, at 67cabf8 (the same code, where the first review didn't look)

Tried on the built server: data saved by three older builds (89297af, f721b58 and a8ed106), going back to those builds, the data folder replaced while in use, extreme dates, names that begin with one another, and 1,000 lines sent at once on a half-closed connection. With 400,000 timesheets and 92,000 forecasts, I tried a kill and restart, and then 2,000 terminals falling silent together. Tried on a simulated clock: clock jumps both ways, both of Cairo's daylight saving nights, commands just after a restart, a full record of shortfalls, and 300,000 random steps with odd seconds, clock jumps and restarts.

Old data opened whole, and `LENGTH` lengthened its running breaks rightly. The older builds refused today's data, and left it unharmed. The replaced folder gave `ERR down`, and lost nothing. Nothing panicked. I didn't try the three bugs above again, since the code hasn't changed.

### Bugs, worst first

**1. Setting the clock back erases time that `TIMES` and `REPORT` had already shown.**
- Input: I ran the real `main` in a scene, as src/main.tests does, with `move_clock`. amr and dina sign in at 11:00, with `FORECAST ar now 6 180`, which needs both. Terminals send `STATUS` each minute. amr starts a prayer at 11:30. At 11:39 his `TIMES` has `prayer=543`, and `REPORT` has an open shortfall with `seconds=543`. The clock is set back 15 minutes, and a minute later he sends `BACK`.
- Right answer: both keep their 543 seconds. NOTES.md says that "if the clock is set back, timesheets and open shortfalls stand still until it has caught up".
- What it did: both ran backward to 0, and `BACK` made that final. After the clock had caught up, amr had `ready=3324` and `prayer=0`, and `REPORT` got `OK 0`, as if he had never left. A step of three minutes left 424 seconds in each.
- Worked time goes too. amr has been ready since 11:00, and has `total=2409` at 11:40. If the clock goes back ten minutes and he signs out two minutes later, his shift is saved with `total=1930`. If it goes back an hour, and is put right a minute later, he's signed out with a shift from 11:00:00 to 11:00:00, and `total=0`.

**2. Entering a month's forecasts takes 15 minutes while a full floor is signed in.** This one is minor.
- Input: 2,000 agents are signed in, each speaking one to three of 32 languages, and 40 have begun a rest. Terminals send `STATUS` each minute. The leader sends `FORECAST language time 1080 180` for each language and each quarter hour of 30 days, starting tomorrow. That's 92,160 lines, sent 320 at a time, and within NOTES.md's limits.
- Right answer: about the 94 seconds that the same lines took with nobody signed in, since none of them bears on today's staffing.
- What it did: it took 895 seconds, on four cores that a second desk was also using. Every reply was right, no `STATUS` waited over 0.2 seconds, and nobody was signed out.

### For the owner to decide

I saw each of these. They follow README.md and NOTES.md, but could hurt someone. Where staffing matters, amr and dina are signed in, and Arabic needs one of them.

1. **Declining an offer a second late cancels a booked prayer.** dina has a prayer booked for 12:05, and is offered a rest with `accept_by=11:02`. Her `CANCEL` at 11:02:01 gets `OK ready`, and the prayer is gone. She can't name the offer instead, since `CANCEL rest time` gets `no_booking` for one.
2. **A restart can use up the prayer of an agent who's in a call.** amr's prayer is booked for 11:02. The desk is down from 11:00 to 11:03, and he takes a call meanwhile. The desk starts the prayer before it hears from him, so `STATE call` gets `on_break`. To report the call he has to send `BACK`, which leaves `prayer=0` and no booking.
3. **A leader can end a prayer and cancel a meal, with nothing in the log.** mona sends `TOKEN amr`, connects as amr with the new token, and sends `BACK` and `CANCEL`. `TOKEN` isn't logged, though `REMOVE` is.
4. **Booking just after an outage can empty a language hours later.** dina has a meal booked for 12:00. After a six-minute outage at 09:00, amr is back five seconds before her. His `BOOK meal 12:00 14:00` gets 12:00, where 12:30 was free, since she's missing for those seconds. Both meals go ahead.
5. **One looping terminal can erase the record of shortfalls.** In a language that's short, it sends `SIGNOUT` and `SIGNIN` in turn, one a second, which is half of its allowance. After three hours, the day's `REPORT` gets `long_report`. After 56, an earlier day with a real shortfall gets `OK 0`.
6. **A clock that's a day fast for two minutes freezes the records.** It signs everyone out, and amr signs in again before it's put right. An hour later he still has `total=0`. With Arabic needing two, `FLOOR` shows it short, while today's `REPORT` gets `OK 0`.
7. **Waiting rests can use most of the desk's time.** When 2,000 ready agents each have a rest that's due and can't start, one `STATUS` from each takes 32 to 55 seconds in all, against under one before. They're meant to send one every minute. I measured that with three desks on four cores.
8. **A day's `REPORT` gives the seconds of other days too.** A shortfall from the 7th to the 9th is listed under the 8th with `seconds=172800`, and one that crosses midnight is listed whole under both days. So adding up daily reports counts it twice.
9. **`RECALL` of an agent who's late from a rest gets `OK`, and does nothing.** The status doesn't change, so there's no `NOW` to call them back.
10. **A recall's notice can be 91 seconds.** One at 09:01:29 is for 09:03:00. NOTES.md says that it's rounded, but also that it's "at least two minutes".
