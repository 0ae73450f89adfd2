// The staffing that's expected in the minutes ahead, and where a break fits into it. Minute 0 is
// the one that's under way. Forecasts start and breaks end on whole minutes, so nothing is expected
// to change within one.
import ./cover { Cover, LanguageSet, Needs }
import ./pool

// The minutes from `from` up to `to`, not including `to`.
pub data Span { from: Int, to: Int }

pub fn Span.overlaps(self, other: Span) -> Bool { @from < other.to and other.from < @to }

pub fn is_during(spans: [Span], minute: Int) -> Bool {
  spans.any(span => span.from <= minute < span.to)
}

pub data Outlook {
  skills: List<LanguageSet>,   // for each agent
  absences: List<List<Span>>,  // for each agent
  needs: List<Needs>,          // for each minute
}

fn Outlook.away_in(self, minute: Int) -> List<Bool> {
  @absences.map(spans => is_during(spans, minute))
}

// The Cover makes the best use of just the agents who are at work in that minute.
pub spec fn Outlook.is_covered_by(self, cover: Cover, minute: Int) -> Bool {
  cover.skills == @skills
    and @absences.size == @skills.size
    and @needs.get(minute) is some(needs)
    and cover.is_best_for(needs)
    and every agent, spans in @absences {
      (cover.posts[agent] is :away) == is_during(spans, minute)
    }
}

// Returns a Cover for each minute.
pub fn Outlook.covers(self) -> List<Cover> {
  claim result.size == @needs.size
  claim every minute, cover in result { @is_covered_by(cover, minute) }

  var covers = List<Cover>(), latest = Cover(@skills)
  for minute, needs in @needs {
    // Each minute so far has its Cover.
    invariant covers.size == minute
      and every earlier, cover in covers { @is_covered_by(cover, earlier) }

    latest.assign(needs, @away_in(minute))
    covers.push(latest)
  }

  covers
}

// A break does no harm if the agent can be spared for all of it. Each minute in which they can't
// costs the places that would be empty in their pool, which spreads out breaks that must be taken.
// `harm` is the average for a minute. A break that starts late in a minute spans one more than the
// others, so by its total it would always lose to the next.
pub data Slot { start: Int, harm: F64 }

// Returns the earliest of the spans that do the least harm. They have to be in order, and the
// agent can't have an absence already.
pub fn Outlook.best_slot(self, agent: Size, spans: [Span]) -> Slot {
  require not spans.is_empty()
  claim any span in spans { span.from == result.start }

  first = spans[0].from  // `harms` starts here.
  var slots = List<Slot>(), harms = List<Int>(), latest = Cover(@skills)
  for span in spans {
    invariant every slot in slots {
      any tried in spans { tried.from == slot.start }
    }

    for minute in first + harms.size..span.to {
      latest.assign(@needs[minute], @away_in(minute))
      harms.push(
        if latest.relieve(agent) { 0 } else { pool.empty_places(latest, @needs[minute], agent) + 1 }
      )
    }

    minutes = harms[span.from - first..span.to - first]
    slot = Slot { start: span.from, harm: F64(minutes.sum()) / F64(minutes.size) }
    if slot.harm == 0 { return slot }
    slots.push(slot)
  }

  slots.min_by(slot => slot.harm) else panic("there's a slot for each span")
}

// Marks an agent as away in all of these minutes, if they can be spared in all of them.
pub fn send_away(edit covers: [Cover], agent: Size) -> Bool {
  // No language loses an agent, in any minute.
  claim every minute in 0..covers.size { covers[minute].is_staffed_as((old covers)[minute]) }
  claim every minute in 0..covers.size { covers[minute].skills == (old covers)[minute].skills }

  // Nobody who was away is used to make up for this one.
  claim every minute in 0..covers.size {
    every other, post in (old covers)[minute].posts {
      (covers[minute].posts.get(other) == :away) == (post is :away or (result and other == agent))
    }
  }

  for edit minute in covers {
    if not minute.relieve(agent) { return false }
  }

  for edit minute in covers { minute.dismiss(agent) }
  true
}

// The agent is now away for the span as well, and no language has lost anyone.
spec fn has_left(before: [Cover], after: [Cover], agent: Int, span: Span) -> Bool {
  before.size == after.size and every minute, was in before {
    after[minute].skills == was.skills
      and after[minute].is_staffed_as(was)
      and every other, post in was.posts {
        (after[minute].posts[other] is :away)
          == (post is :away or (other == agent and span.from <= minute < span.to))
      }
  }
}

// Marks an agent as away until the first minute of the span in which they're needed, and returns
// that minute if there is one.
pub fn keep_away(edit covers: [Cover], agent: Size, span: Span) -> Int? {
  claim if result is some(needed) { span.from <= needed < span.to }
  claim has_left(old covers, covers, agent, Span { from: span.from, to: result else span.to })

  for minute in span.from..span.to {
    // The agent is away in each minute so far.
    invariant has_left(old covers, covers, agent, Span { from: span.from, to: minute })

    if not send_away(edit covers[minute..minute + 1], agent) { return minute }
  }

  none
}
