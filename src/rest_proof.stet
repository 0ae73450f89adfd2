// Why `rests.settle_rests` keeps the rule. It starts from the `best` Covers, in which every rest
// is as short as it could be made. It then only lets an agent be away if each language keeps as
// many places filled as it has in those.
part of rest_rule

// Whether the agent would be away even if every rest were called off or recalled now.
spec fn is_away_anyway(current: Shift?, minute: Int, lengths: Lengths, now: ClockTime) -> Bool {
  agent = current else return false
  if agent.running_rest() is some(rest) and rest.ends > now and minute >= minutes_in(2m, now) {
    is_in_queue(queue_of(agent.protected()), now, minute, lengths, now)
  } else {
    is_away(current, minute, lengths, now)
  }
}

pub spec fn are_absences(
  spans: [outlook.Span],
  agent: Shift,
  lengths: Lengths,
  now: ClockTime,
) -> Bool {
  every minute in 0..minutes_in(15m, now) {
    outlook.is_during(spans, minute) == is_away(agent, minute, lengths, now)
  }
}

pub proof fn rest_holds_up_nothing(agent: Shift, lengths: Lengths, now: ClockTime) {
  spec queue = queue_of(agent.protected())
  claim if agent.running_rest() is some(rest) and rest.ends > now {
    every count in 1..=queue.size {
      end_after(queue, count, rest.ends, lengths) == end_after(queue, count, now, lengths)
    }
  }
}

proof fn ends_after_now(
  queue: [Booking],
  count: Int,
  first: Moment,
  lengths: Lengths,
  now: ClockTime,
) {
  require first >= now
  claim end_after(queue, count, first, lengths) >= now
}

proof fn rest_is_before_queue(agent: Shift?, minute: Int, lengths: Lengths, now: ClockTime) {
  claim if agent is some(shift)
      and shift.running_rest() is some(rest)
      and minute < minute_of(rest.ends, now) {
    not is_in_queue(queue_of(shift.protected()), now, minute, lengths, now)
  }
}

spec fn is_least_absence(
  spans: [outlook.Span],
  current: Shift?,
  lengths: Lengths,
  now: ClockTime,
) -> Bool {
  every minute in 0..minutes_in(15m, now) {
    outlook.is_during(spans, minute) == is_away_anyway(current, minute, lengths, now)
  }
}

// The outlook is the planned one, with the rests of the first `done` agents as short as can be.
pub spec fn has_least_rest(expected: Outlook, planned: Outlook, present: Floor, done: Int) -> Bool {
  expected.skills == planned.skills
    and expected.needs == planned.needs
    and expected.absences.size == present.members.size
    and planned.absences.size == present.members.size
    and every agent, member in present.members {
      if agent < done {
        is_least_absence(expected.absences[agent], member.shift, present.lengths, present.now)
      } else {
        expected.absences[agent] == planned.absences[agent]
      }
    }
}

// `running` has just those of the first `done` agents whom a recall would bring back sooner, and
// `due` has no meal or prayer.
pub spec fn has_found_rests(
  running: [(Moment, Size)],
  due: [(Moment, Size)],
  present: Floor,
  done: Int,
) -> Bool {
  (every agent in 0..done {
    if end_if_recallable(present, agent) is not none {
      any (_, listed) in running { listed == agent }
    }
  })
    and (every (ends, agent) in running { end_if_recallable(present, agent) == ends })
    and every (_, agent) in due {
      present.members.get(agent)?.shift.due_break(present.now)?.kind == :rest
    }
}

spec fn end_if_recallable(present: Floor, agent: Int) -> Moment? {
  member = try present.members.get(agent)
  ends = try member.shift.running_rest()?.ends
  if ends > breaks.earliest_return(present.now) { ends } else { none }
}

pub spec fn are_best(best: [Cover], expected: Outlook, present: Floor, demand: Demand) -> Bool {
  best.size == minutes_in(15m, present.now)
    and expected.needs.size == best.size
    and every minute, each in best {
      is_best(each, expected.needs[minute], present, demand, minute)
    }
}

spec fn is_best(
  best: Cover,
  needs: cover.Needs,
  present: Floor,
  demand: Demand,
  minute: Size,
) -> Bool {
  best.is_best_for(needs)
    and present.has_needs(demand, floor.start_of(minute, present.now), needs)
    and best.skills.size == present.members.size
    and every agent, member in present.members {
      (best.posts[agent] is :away)
          == is_away_anyway(member.shift, minute, present.lengths, present.now)
        and every index: LanguageIndex {
          best.skills[agent][index] == present.can_fill(member, index)
        }
    }
}

// There's a Cover for each minute of a rest that starts now, and the agent is in all of them.
pub spec fn are_outlook_for(covers: [Cover], agent: Int, now: ClockTime) -> Bool {
  covers.size == minutes_in(15m, now) and every each in covers { agent < each.posts.size }
}

// The Covers fill as many places as the best ones, and use nobody who's away in those.
pub spec fn lose_nothing(covers: [Cover], best: [Cover]) -> Bool {
  covers.size == best.size and every minute, each in covers {
    each.skills == best[minute].skills
      and each.is_staffed_as(best[minute])
      and every agent, post in best[minute].posts {
        post is not :away or each.posts[agent] is :away
      }
  }
}

// The Covers don't use the agent while they're away.
pub spec fn leave_out(
  covers: [Cover],
  agent: Int,
  name: Name,
  state: State,
  now: ClockTime,
) -> Bool {
  every minute, each in covers {
    if is_away(state.shifts.row(name), minute, state.lengths, now) {
      each.posts.get(agent) == :away
    }
  }
}

pub spec fn leave_all_out(covers: [Cover], present: Floor, state: State) -> Bool {
  every agent, member in present.members {
    leave_out(covers, agent, member.name, state, present.now)
  }
}

// The agent's rest isn't over, and the Covers don't use them before a recall could bring them back.
pub spec fn leave_out_notice(
  covers: [Cover],
  agent: Int,
  name: Name,
  state: State,
  now: ClockTime,
) -> Bool {
  ends = end_of_rest(state, name) else return false
  ends > now and every minute, each in covers {
    not is_away_anyway(state.shifts.row(name), minute, state.lengths, now)
      or each.posts.get(agent) == :away
  }
}

pub proof fn notice_is_left_out(
  state: State,
  present: Floor,
  expected: Outlook,
  best: [Cover],
  covers: [Cover],
  agent: Int,
) {
  require only_rests_changed(present, state) and end_if_recallable(present, agent) is not none
  require are_best(best, expected, present, state.demand) and lose_nothing(covers, best)
  claim leave_out_notice(covers, agent, present.members[agent].name, state, present.now)
}

// What each step keeps true: it has only changed rests, and they have cost no language a place.
pub spec fn is_fair_so_far(
  before: State,
  after: State,
  present: Floor,
  covers: [Cover],
  best: [Cover],
) -> Bool {
  protected_rule.all_are_settled_fairly(before, after, present.now)
    and protected_rule.none_became_overdue(before, after, present.now)
    and has_same_agents_and_demand(before, after)
    and only_rests_changed(present, after)
    and lose_nothing(covers, best)
}

spec fn has_same_agents_and_demand(before: State, after: State) -> Bool {
  identical(after.demand, before.demand)
    and identical(after.roster, before.roster)
    and after.lengths == before.lengths
    and every name: Name {
      (after.shifts.row(name) is none) == (before.shifts.row(name) is none)
    }
}

// All that has happened since the Floor was read is that rests have been started, recalled or given
// back.
spec fn only_rests_changed(present: Floor, state: State) -> Bool {
  present.lengths == state.lengths and every member in present.members {
    is_settled_rest(member.shift, state.shifts.row(member.name), present.now)
      and is_missing(state, member.name, present.now) == member.shift.is_missing(present.now)
  }
}

pub spec fn only_one_rest_changed(before: State, after: State, name: Name, now: ClockTime) -> Bool {
  has_same_agents_and_demand(before, after)
    and is_settled_rest(before.shifts.row(name), after.shifts.row(name), now)
    and is_missing(after, name, now) == is_missing(before, name, now)
    and every other: Name {
      other == name or after.shifts.row(other) == before.shifts.row(other)
    }
}

spec fn is_settled_rest(before: Shift?, after: Shift?, now: ClockTime) -> Bool {
  if after == before { return true }

  ends = after?.running_rest()?.ends else return false
  ends > now
    and before is some(was)
    and after is some(settled)
    and queue_of(settled.protected()) == queue_of(was.protected())
    and ends.micros() % 60_000_000 == 0
    and minute_of(ends, now) <= minutes_in(15m, now)
    and (limit_of(after) else ends) <= (limit_of(before) else breaks.rest_end(now))
    and match before?.running_rest()?.ends {
      some(earlier) => before?.running?.booking == after?.running?.booking
        and earlier > now
        and minute_of(ends, now) >= min(minutes_in(2m, now), minute_of(earlier, now))
      none => before?.running is none
    }
}

pub proof fn rests_fit(
  before: State,
  after: State,
  present: Floor,
  expected: Outlook,
  best: [Cover],
  covers: [Cover],
) {
  require present.lists(after) and only_rests_changed(present, after)
  require every member in present.members { before.shifts.row(member.name) == member.shift }
  require are_best(best, expected, present, after.demand) and lose_nothing(covers, best)
  require leave_all_out(covers, present, after)

  claim new_rests_fit(before, after, present.now) and running_rests_fit(after, present.now)
  claim limits_hold(before, after, present.now)

  prove every member in present.members {
    every minute in 0..best.size {
      if end_of_rest(after, member.name) is some(ends) and minute < minute_of(ends, present.now) {
        not is_in_queue(
          queue_of(member.shift.protected()),
          present.now,
          minute,
          present.lengths,
          present.now,
        )
      }
    }
  } by {
    rest_is_before_queue(after.shifts.row(member.name), minute, present.lengths, present.now)
  }

  prove every agent, member in present.members {
    every minute in 0..best.size {
      if not is_away_anyway(member.shift, minute, present.lengths, present.now) {
        can_spare(after, member.name, minute, present.now)
      }
    }
  } by {
    is_spared(after, present, best[minute], covers[minute], expected.needs[minute], agent, minute)
  }
}

proof fn is_spared(
  state: State,
  present: Floor,
  best: Cover,
  actual: Cover,
  needs: cover.Needs,
  resting: Int,
  minute: Size,
) {
  require present.lists(state) and only_rests_changed(present, state)
  require is_best(best, needs, present, state.demand, minute)
  require actual.skills == best.skills and actual.is_staffed_as(best)
  require every agent, member in present.members {
    if is_away(state.shifts.row(member.name), minute, present.lengths, present.now) {
      actual.posts[agent] is :away
    }
  }

  require 0 <= resting < present.members.size and best.posts[resting] is not :away
  claim can_spare(state, present.members[resting].name, minute, present.now)

  name = present.members[resting].name
  cover.same_staffing_fills_as_many(actual, best)
  prove is_possible(actual.posts, present, state, minute, none)
  prove every other: List<Post> {
    if is_possible(other, present, state, minute, name) {
      cover.places_filled(other) <= cover.places_filled(actual.posts)
    }
  } by {
    prove every agent, post in other { post is not :on(_) or best.posts[agent] is not :away }
    cover.no_assignment_is_better(best, needs, best.posts.map(post => post is :away), other)
  }
}
