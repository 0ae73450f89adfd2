// The agents who are signed in and the languages in demand, numbered as cover.stet needs them.
import ./breaks { Booking, Lengths }
import ./cairo { ClockTime }
import ./cover { Cover, LanguageIndex, LanguageSet, Needs }
import ./demand { Demand }
import ./names { Language, Languages, Name, max_languages }
import ./outlook { Outlook, Span }
import ./rest_rule
import ./shift { Shift }
import ./shortfalls { Gap }
import ./state { State }

pub data Member { name: Name, languages: Languages, shift: Shift }

pub type Floor {
  pub readonly now: ClockTime,
  pub readonly lengths: Lengths,
  pub readonly languages: List<Language>,
  pub readonly members: List<Member>,
}
  claim every i, language in @languages {
    every earlier in 0..i { @languages[earlier] != language }
  }

// It has the saved lengths, each language in demand, and each agent who's signed in just once, with
// their languages.
pub spec fn Floor.lists(self, state: State) -> Bool {
  @lengths == state.lengths
    and state.demand.is_listed_in(@languages)
    and (every name: Name {
      (state.shifts.row(name) is not none) == any member in @members { member.name == name }
    })
    and every agent, member in @members {
      state.roster.has_languages(member.name, member.languages)
        and every earlier in 0..agent { @members[earlier].name != member.name }
    }
}

pub fn Floor.new(state: State, now: ClockTime) -> Floor {
  claim result.now == now and result.lists(state)
  claim every member in result.members { state.shifts.row(member.name) == member.shift }

  shifts = state.shifts.all().to_list()
  members = shifts.map(((name, shift)) => Member {
    name,
    languages: state.roster.languages_of(name),
    shift,
  })

  Floor { now, lengths: state.lengths, languages: state.demand.languages(), members }
}

pub spec fn Floor.speaks(self, member: Member, language: Int) -> Bool {
  0 <= language < @languages.size and member.languages.has(@languages[language])
}

pub spec fn Floor.can_fill(self, member: Member, language: Int) -> Bool {
  @speaks(member, language) and not member.shift.is_missing(@now)
}

fn Floor.skills_of(self, member: Member) -> LanguageSet {
  claim every index: LanguageIndex { result[index] == @can_fill(member, index) }

  if member.shift.is_missing(@now) { return cover.no_languages }

  var skills = cover.no_languages
  for language in member.languages {
    if @languages.find(language) is some(index) { skills[index] = true }
  }

  skills
}

pub spec fn Floor.has_needs(self, demand: Demand, at: Moment, needs: Needs) -> Bool {
  @languages.size <= max_languages and every index: LanguageIndex {
    if index < @languages.size {
      demand.is_required(@languages[index], at, needs[index])
    } else {
      needs[index] == 0
    }
  }
}

fn Floor.needs_at(self, demand: Demand, at: Moment) -> Needs {
  claim @has_needs(demand, at, result)

  var needs: Needs = [0; max_languages]
  for index, language in @languages { needs[index] = demand.required(language, at) }
  needs
}

// ## The present

// The language that each agent at work counts toward. For a spare one, that's their main language.
pub fn Floor.assignments(self, demand: Demand) -> Map<Name, Language> {
  // Nobody counts toward a language that they don't speak, or while they're on a break or missing.
  claim every name, language in result {
    any member in @members {
      member.name == name
        and member.languages.has(language)
        and not member.shift.is_on_break()
        and not member.shift.is_missing(@now)
    }
  }

  var present = Cover(@members.map(member => @skills_of(member)))
  is_away = @members.map(member => member.shift.is_on_break() or member.shift.is_missing(@now))
  present.assign(@needs_at(demand, @now), is_away)

  var assignments = Map<Name, Language>()
  for agent, member in @members {
    match present.posts[agent] {
      :on(language) => assignments[member.name] = @languages[language]
      :spare => assignments[member.name] = member.languages[0]
      :away => {}
    }
  }

  assignments
}

pub data Staffing { required: Size = 0, staffed: Size = 0 }

// Has every language that's in demand, or that an agent counts toward.
pub fn Floor.staffing(self, demand: Demand) -> Map<Language, Staffing> {
  var staffing = Map<Language, Staffing>()
  for language in @languages {
    staffing[language] = Staffing { required: demand.required(language, @now) }
  }

  for _, language in @assignments(demand) {
    staffing.get_or_insert(language, Staffing {}).staffed += 1
  }

  staffing
}

// Has the languages that are short.
pub fn Floor.gaps(self, demand: Demand) -> Map<Language, Gap> {
  var gaps = Map<Language, Gap>()
  for language, level in @staffing(demand) {
    Staffing { required, staffed } = level
    if staffed >= required { continue }
    on_break =
      @members.count(member => member.shift.is_on_break() and member.languages.has(language))
    gaps[language] = Gap { required, staffed, on_break, is_overridden: demand.is_overridden }
  }

  gaps
}

// ## The minutes ahead, counted from the one that's under way

pub fn minute_of(moment: Moment, now: ClockTime) -> Int { (moment - now.round_down(1m)) / 1m }

pub fn start_of(minute: Int, now: ClockTime) -> Moment {
  claim if 0 <= minute <= 24 * 60 {
    result.seconds().floor_div(60) == now.seconds().floor_div(60) + minute
  }

  claim if 1 <= minute <= 24 * 60 {
    result.micros() == (now.micros().floor_div(60_000_000) + minute) * 60_000_000
  }

  max(now, now.round_down(1m) + 1m * minute)
}

pub fn span_of(from: Moment, to: Moment, now: ClockTime) -> Span {
  Span { from: minute_of(from, now), to: minute_of(to, now) }
}

// It leaves out the rests that haven't begun.
pub fn Floor.outlook(self, demand: Demand, until: Moment) -> Outlook {
  claim result.skills.size == @members.size and result.absences.size == @members.size
  claim every agent, member in @members {
    rest_rule.are_absences(result.absences[agent], member.shift, @lengths, @now)
      and every index: LanguageIndex { result.skills[agent][index] == @can_fill(member, index) }
  }

  claim result.needs.size == minute_of(until, @now)
  claim every minute, needs in result.needs { @has_needs(demand, start_of(minute, @now), needs) }

  Outlook {
    skills: @members.map(member => @skills_of(member)),
    absences: @members.map(member => firm_absences(member.shift, @lengths, @now)),
    needs: List.filled_by(
      minute_of(until, @now),
      minute => @needs_at(demand, start_of(minute, @now)),
    ),
  }
}

// When the agent is expected to be away on their running break, and on their meals and prayers.
pub fn firm_absences(shift: Shift, lengths: Lengths, now: ClockTime) -> List<Span> {
  claim rest_rule.are_absences(result, shift, lengths, now)

  back_at = shift.running?.expected_end(now) else now
  var spans = protected_absences(shift.planned(), back_at, lengths, now)
  proof rest_rule.rest_holds_up_nothing(shift, lengths, now)
  if shift.is_on_break() { spans.push(span_of(now, back_at, now)) }
  spans
}

// A meal or a prayer that an earlier break holds up is expected to follow straight after it.
pub fn protected_absences(
  planned: [Booking],
  free_at: Moment,
  lengths: Lengths,
  now: ClockTime,
) -> List<Span> {
  spec queue = rest_rule.queue_of(breaks.protected_in(planned))
  claim result.size == queue.size and every i, span in result {
    span
      == span_of(max(queue[i].start, now), rest_rule.end_after(queue, i + 1, free_at, lengths), now)
  }

  protected = breaks.in_order(planned.filter(booking => booking.kind.is_protected))
  var spans = List<Span>(), back_at = free_at
  for done, booking in protected {
    invariant spans.size == done and back_at == rest_rule.end_after(queue, done, free_at, lengths)

    back_at = booking.end_from(lengths, max(booking.start, back_at))
    spans.push(span_of(max(booking.start, now), back_at, now))
  }

  spans
}

// A rest that's overdue holds the next 15 minutes, whatever it's waiting for.
pub fn rest_absences(planned: [Booking], now: ClockTime) -> List<Span> {
  planned.filter(booking => not booking.kind.is_protected).map(rest => {
    start = max(rest.start, now)
    span_of(start, breaks.rest_end(start), now)
  })
}
