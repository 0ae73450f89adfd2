// The rule that a rest never takes a language below its required staffing, in the terms that claims
// use. It's about the saved State, and not about how the desk works its answers out.
part rest_proof

import ./breaks { Booking, Lengths, Running }
import ./cairo { ClockTime }
import ./cover { Cover, LanguageIndex, Post }
import ./demand { Demand }
import ./floor { Floor }
import ./names { Name }
import ./outlook { Outlook }
import ./protected_rule
import ./shift { Shift }
import ./state { State }

// If a rest has begun or been made longer, its agent can be spared in every minute that's new.
pub spec fn new_rests_fit(before: State, after: State, now: ClockTime) -> Bool {
  every name: Name {
    if end_of_rest(after, name) is some(ends) and is_new(before, after, name, ends) {
      ends.micros() % 60_000_000 == 0 and every minute in 0..minute_of(ends, now) {
        minute < minute_of(on_same_break(before, after, name)?.running?.ends else now, now)
          or can_spare(after, name, minute, now)
      }
    }
  }
}

// Once a recall could take effect, everyone who'll still be on a rest can be spared.
pub spec fn running_rests_fit(state: State, now: ClockTime) -> Bool {
  every name: Name {
    if end_of_rest(state, name) is some(ends) {
      every minute in minutes_in(2m, now)..min(minute_of(ends, now), minutes_in(15m, now)) {
        can_spare(state, name, minute, now)
      }
    }
  }
}

// A rest's limit is the end that it begins with, and can only come forward.
pub spec fn limits_hold(before: State, after: State, now: ClockTime) -> Bool {
  every name: Name {
    must_end_by(after, name, limit_of(on_same_break(before, after, name)) else breaks.rest_end(now))
  }
}

pub spec fn is_recalled_for_good(before: State, after: State, name: Name, now: ClockTime) -> Bool {
  ends = end_of_rest(before, name) else return true
  must_end_by(after, name, min(ends, breaks.earliest_return(now)))
}

spec fn must_end_by(state: State, name: Name, moment: Moment) -> Bool {
  limit = limit_of(state.shifts.row(name)) else return true
  limit <= moment
}

// A running rest never ends after its limit.
spec fn limit_of(current: Shift?) -> Moment? {
  Running { ends, recall, .. } = try current?.running_rest()
  max(ends, recall?.latest_end else ends)
}

// No rest has begun or been made longer, and none has made way for another.
pub spec fn has_no_new_rest(before: State, after: State) -> Bool {
  every name: Name {
    (if end_of_rest(after, name) is some(ends) { not is_new(before, after, name, ends) })
      and if limit_of(before.shifts.row(name)) is some(limit)
          and after.shifts.row(name) is not none {
            end_of_rest(after, name) is not none and must_end_by(after, name, limit)
          }
  }
}

spec fn is_missing(state: State, name: Name, now: ClockTime) -> Bool {
  state.shifts.row(name) is some(shift) and shift.is_missing(now)
}

spec fn end_of_rest(state: State, name: Name) -> Moment? {
  state.shifts.row(name)?.running_rest()?.ends
}

// The agent's shift before a change, unless they're on another break after it, as they may be at
// BACK.
spec fn on_same_break(before: State, after: State, name: Name) -> Shift? {
  was = before.shifts.row(name)
  if was?.running?.booking == after.shifts.row(name)?.running?.booking { was } else { none }
}

spec fn is_new(before: State, after: State, name: Name, ends: Moment) -> Bool {
  earlier = on_same_break(before, after, name)?.running?.ends else return true
  ends > earlier
}

// Without the agent, as many required places can be filled as could be if they stayed. The Floor
// only gives the agents and the languages their numbers.
spec fn can_spare(state: State, name: Name, minute: Size, now: ClockTime) -> Bool {
  opaque
  any present: Floor {
    present.now == now and present.lists(state) and any without: List<Post> {
      is_possible(without, present, state, minute, none) and every other: List<Post> {
        if is_possible(other, present, state, minute, name) {
          cover.places_filled(other) <= cover.places_filled(without)
        }
      }
    }
  }
}

// Each place is one that's required, and is filled by an agent who speaks its language and is at
// work in that minute. `staying` is an agent whose break is ignored.
spec fn is_possible(
  posts: [Post],
  present: Floor,
  state: State,
  minute: Size,
  staying: Name?,
) -> Bool {
  posts.size == present.members.size
    and (every agent, member in present.members {
      if posts[agent] is :on(language) {
        present.speaks(member, language)
          and not is_missing(state, member.name, present.now)
          and (staying == member.name
            or not is_away(state.shifts.row(member.name), minute, state.lengths, present.now))
      }
    })
    and every index: LanguageIndex {
      every required: Size {
        if present.languages.get(index) is some(language)
            and state.demand.is_required(language, floor.start_of(minute, present.now), required) {
          posts.count(post => post == :on(index)) <= required
        }
      }
    }
}

// An agent who's late isn't expected back. A rest that hasn't begun can wait, but a meal or a
// prayer counts from when it's offered.
spec fn is_away(current: Shift?, minute: Int, lengths: Lengths, now: ClockTime) -> Bool {
  agent = current else return false
  (agent.running is some(Running { ends, .. }) and (ends <= now or minute < minute_of(ends, now)))
    or is_in_queue(queue_of(agent.protected()), free_at(agent, now), minute, lengths, now)
}

// The meals and prayers, in the order that they'll be taken.
pub spec fn queue_of(protected: [Booking]) -> List<Booking> {
  opaque

  claim every booking in result { protected.has(booking) }
  claim every booking in protected { result.has(booking) }

  if protected.size <= Size.max_items() { breaks.in_order(protected) } else { protected }
}

// A running meal or prayer holds up the agent's next one. A rest is due to end before it.
spec fn free_at(agent: Shift, now: ClockTime) -> Moment {
  if agent.running is some(running) and running.booking.kind is not :rest {
    max(running.ends, now)
  } else {
    now
  }
}

// Each counts from its booked time until it would end, if it followed straight after the one
// before.
spec fn is_in_queue(
  queue: [Booking],
  first: Moment,
  minute: Int,
  lengths: Lengths,
  now: ClockTime,
) -> Bool {
  opaque
  any i, booking in queue {
    minute_of(booking.start, now)
      <= minute
      < minute_of(end_after(queue, i + 1, first, lengths), now)
  }
}

// When that many of the queue's breaks would be over, if none began before `first`.
pub spec fn end_after(queue: [Booking], count: Int, first: Moment, lengths: Lengths) -> Moment {
  if count <= 0 or count > queue.size { return first }

  last = queue[count - 1]
  last.end_from(lengths, max(last.start, end_after(queue, count - 1, first, lengths)))
}

// Whatever else the agent holds, each meal or prayer counts for at least its own time.
pub proof fn each_protected_counts(
  agent: Shift,
  booking: Booking,
  minute: Int,
  lengths: Lengths,
  now: ClockTime,
) {
  require booking.kind is not :rest and (agent.bookings.has(booking) or agent.offered() == booking)
  require minute_of(booking.start, now)
    <= minute
    < minute_of(booking.end_from(lengths, max(booking.start, now)), now)
  claim is_away(agent, minute, lengths, now)

  (queue, first) = (queue_of(agent.protected()), free_at(agent, now))
  i = queue.find(booking) else return
  ends_after_now(queue, i, first, lengths, now)
  prove end_after(queue, i + 1, first, lengths)
    >= booking.end_from(lengths, max(booking.start, now))
}

// Minute 0 is the one that's under way.
spec fn minute_of(moment: Moment, now: ClockTime) -> Int {
  moment.micros().floor_div(60_000_000) - now.micros().floor_div(60_000_000)
}

// How many minutes a time that starts now reaches into, if its end is rounded to the nearest.
spec fn minutes_in(length: Duration, now: ClockTime) -> Int { minute_of(now + length + 30s, now) }
