// The agents who are signed in and the languages in demand, numbered as cover.stet needs them.
import ./cover { Cover, LanguageSet, Needs }
import ./demand { Demand }
import ./names { Language, Languages, Name, max_languages }
import ./outlook { Outlook, Span }
import ./shift { Shift }
import ./shortfalls { Gap }
import ./state { State }

pub data Member { name: Name, languages: Languages, shift: Shift }

pub data Floor { now: Moment, languages: List<Language>, members: List<Member> }

pub fn Floor.new(state: State, now: Moment) -> Floor {
  members = state.shifts.all().map(row => {
    name = row.key()
    Member { languages: state.roster.languages_of(name), shift: row.value(), name }
  })

  Floor { now, languages: state.demand.languages(), members }
}

fn Floor.skills_of(self, member: Member) -> LanguageSet {
  var skills = cover.no_languages
  for language in member.languages {
    if @languages.find(language) is some(index) { skills[index] = true }
  }

  skills
}

fn Floor.needs_at(self, demand: Demand, at: Moment) -> Needs {
  var needs: Needs = [0; max_languages]
  for index, language in @languages { needs[index] = demand.required(language, at) }
  needs
}

// ## The present

// The language that each agent at work counts toward. For a spare one, that's their main language.
pub fn Floor.assignments(self, demand: Demand) -> Map<Name, Language> {
  var present = Cover(@members.map(member => @skills_of(member)))
  present.assign(@needs_at(demand, @now), @members.map(member => member.shift.is_on_break()))

  var assignments = Map<Name, Language>()
  for agent, member in @members {
    match present.posts[agent] {
      :on(language) => assignments[member.name] = @languages[language]
      :spare => assignments[member.name] = member.languages[0]
      :away => {}
    }
  }

  assignments
}

pub data Staffing { required: Size = 0, staffed: Size = 0 }

// Has every language that's in demand, or that an agent counts toward.
pub fn Floor.staffing(self, demand: Demand) -> Map<Language, Staffing> {
  var staffing = Map<Language, Staffing>()
  for language in @languages {
    staffing[language] = Staffing { required: demand.required(language, @now) }
  }

  for _, language in @assignments(demand) {
    staffing.get_or_insert(language, Staffing {}).staffed += 1
  }

  staffing
}

// Has the languages that are short.
pub fn Floor.gaps(self, demand: Demand) -> Map<Language, Gap> {
  var gaps = Map<Language, Gap>()
  for language, level in @staffing(demand) {
    Staffing { required, staffed } = level
    if staffed >= required { continue }
    on_break =
      @members.count(member => member.shift.is_on_break() and member.languages.has(language))
    gaps[language] = Gap { required, staffed, on_break, is_overridden: demand.is_overridden }
  }

  gaps
}

// ## The minutes ahead, counted from the one that's under way

pub fn minute_of(moment: Moment, now: Moment) -> Int { (moment - now.round_down(1m)) / 1m }

pub fn start_of(minute: Int, now: Moment) -> Moment { max(now, now.round_down(1m) + 1m * minute) }

pub fn span_of(from: Moment, to: Moment, now: Moment) -> Span {
  Span { from: minute_of(from, now), to: minute_of(to, now) }
}

pub fn Floor.outlook(self, demand: Demand, until: Moment) -> Outlook {
  Outlook {
    skills: @members.map(member => @skills_of(member)),
    absences: @members.map(member => @absence_of(member)),
    needs: List.filled_by(
      minute_of(until, @now),
      minute => @needs_at(demand, start_of(minute, @now)),
    ),
  }
}

fn Floor.absence_of(self, member: Member) -> Span? {
  (from, to) = (try member.shift.time_off).time_away(@now)
  span_of(from, to, @now)
}
