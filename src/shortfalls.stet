// The record of when a language had fewer agents than it needed.
import server/store
import ./names { Language }
import ./rejection { Rejection }

// The oldest is dropped to make room, so that a full record never holds up a break.
const max_kept = 200_000
const max_in_report = 10_000

pub data Gap {
  required: Size,
  staffed: Size,
  on_break: Size,  // how many of the agents who speak the language were on a break
  is_overridden: Bool,
}

// A stretch of time in which a language's gap stayed the same. It has no end until it's over.
pub data Shortfall { language: Language, start: Moment, end: Moment?, gap: Gap }

data Open { start: Moment, gap: Gap }

pub type Shortfalls {
  open: store.Table<Language, Open> = store.Table(),
  past: store.Table<(Moment, Moment, Language), Gap> = store.Table(),  // by end, and then start
}

pub Shortfalls is store.Tables

pub fn Shortfalls.new() -> Shortfalls { Shortfalls {} }

// `gaps` has every language that's short now.
pub fn Shortfalls.record(edit self, gaps: Map<Language, Gap>, now: Moment, keep: Size = max_kept) {
  for (language, open) in @open.all().to_list() {
    if gaps.get(language) == open.gap { continue }
    @open.remove(language)
    if open.start < now { @past.put((now, open.start, language), open.gap) }
  }

  for language, gap in gaps {
    if not @open.has(language) { @open.insert(language, Open { start: now, gap }) }
  }

  if @past.size() > keep {
    for key in @past.all().limit(@past.size() - keep).keys() { @past.remove(key) }
  }
}

// Returns the shortfalls that overlap a period, whole, in the order that they began.
pub fn Shortfalls.during(
  self,
  from: Moment,
  to: Moment,
  now: Moment,
  limit: Size = max_in_report,
) -> List<Shortfall> {
  var found = List<Shortfall>()
  for (language, open) in @open.all().to_list() {
    if open.start < to and from <= now {
      found.push(Shortfall { language, start: open.start, end: none, gap: open.gap })
    }
  }

  for row in @past.all().after(from) {
    (end, start, language) = row.key()
    if start < to {
      found.push(Shortfall { language, start, end, gap: row.value() })
    }

    if found.size > limit { fail Rejection.long_report }
  }

  found.sorted_by(shortfall => (shortfall.start, shortfall.language[..]))
}
