// How many agents each language needs at any time.
import server/store
import ./erlang { CallsPerHour, HandleSeconds, Target }
import ./names { Language, max_languages }
import ./rejection { Rejection }

const max_forecasts_per_language = 3_000  // a month of quarter hours

// A forecast that's over is in force again if those after it are taken back.
const past_forecasts_kept = 100

pub type Forecast {
  pub readonly calls: CallsPerHour,
  pub readonly handle: HandleSeconds,
  pub readonly target: Target,
  pub readonly required: Size,
}

pub Forecast is store.Row

pub fn Forecast.new(calls: CallsPerHour, handle: HandleSeconds, target: Target) -> Forecast {
  Forecast { calls, handle, target, required: erlang.required_agents(calls, handle, target) }
}

pub type Headcount = Int where 0 <= it <= 1_000_000

pub type Demand {
  // A forecast holds from its start until the language's next one.
  forecasts: store.Table<(Language, Moment), Forecast> = store.Table(),

  // In override mode, a leader's own number for a language replaces all of its forecasts.
  pub readonly is_overridden: Bool = false,
  overrides: store.Table<Language, Headcount> = store.Table(),
}

pub Demand is store.Tables

pub fn Demand.new() -> Demand { Demand {} }

// The list has no language twice, and has each one that has a forecast or a leader's number.
pub spec fn Demand.is_listed_in(self, languages: [Language]) -> Bool {
  (every i, language in languages {
    every earlier in 0..i { languages[earlier] != language }
  })
    and (every language: Language { @overrides.row(language) is none or languages.has(language) })
    and every key: (Language, Moment) { @forecasts.row(key) is none or languages.has(key.0) }
}

// The languages that may need agents, in alphabetical order.
pub fn Demand.languages(self) -> List<Language> {
  claim @is_listed_in(result)

  var languages = List<Language>(), next = @forecasts.all().limit(1).keys()
  while next.pop() is some((language, _)) {
    invariant next.size <= 1
    invariant every i, listed in languages {
      (every earlier in 0..i { languages[earlier] != listed })
        and every key in next { listed < key.0 }
    }

    invariant every key: (Language, Moment) {
      if @forecasts.row(key) is not none {
        languages.has(key.0) or (next.size == 1 and next[0].0 <= key.0)
      }
    }

    next = @forecasts.all().after(language).limit(1).keys()
    languages.push(language)
  }

  overridden = @overrides.all().keys()
  spec forecast = languages
  for done, language in overridden {
    invariant every earlier in forecast { languages.has(earlier) }
    invariant every earlier in 0..done { languages.has(overridden[earlier]) }
    invariant every i, listed in languages {
      every earlier in 0..i { languages[earlier] != listed }
    }

    languages.push_unique(language)
  }

  prove every language: Language { @overrides.row(language) is none or overridden.has(language) }
  prove @is_listed_in(languages)
  languages.sorted()
}

// The staffing in force is a leader's own number, or else that of the latest forecast to have
// begun, or else nobody.
pub spec fn Demand.is_required(self, language: Language, at: Moment, agents: Int) -> Bool {
  if @overrides.row(language) is some(required) { return agents == required }

  (agents == 0 or any start: Moment { @is_in_force(language, start, at) }) and every start: Moment {
    if @is_in_force(language, start, at) { @forecasts.row((language, start))?.required == agents }
  }
}

spec fn Demand.is_in_force(self, language: Language, start: Moment, at: Moment) -> Bool {
  start <= at and @forecasts.row((language, start)) is not none and every later: Moment {
    if start < later <= at { @forecasts.row((language, later)) is none }
  }
}

pub fn Demand.required(self, language: Language, at: Moment) -> Size {
  claim @is_required(language, at, result)

  if @overrides.get(language) is some(required) { return required }

  var begun = @forecasts.all().under(language).through((language, at)).reversed()
  latest = begun.next() else return 0
  prove @is_in_force(language, latest.key().1, at)
  latest.value().required
}

pub fn Demand.forecasts_for(self, language: Language) -> List<(Moment, Forecast)> {
  @forecasts.all().under(language).map(row => (row.key().1, row.value()))
}

fn Demand.check_room_for(self, language: Language) {
  languages = @languages()
  if languages.size >= max_languages and not languages.has(language) {
    fail Rejection.languages_full
  }
}

pub fn Demand.set_forecast(
  edit self,
  language: Language,
  start: Moment,
  forecast: Forecast,
  now: Moment,
) {
  @check_room_for(language)
  @forecasts.put((language, start), forecast)

  var over = @forecasts.all().under(language).through((language, now)).keys()
  _ = over.pop()  // The latest to have begun is in force.
  if @forecasts.count_under(language) - over.size > max_forecasts_per_language {
    fail Rejection.forecasts_full
  }

  for key in over[..max(over.size - past_forecasts_kept, 0)] { @forecasts.remove(key) }
}

pub fn Demand.remove_forecast(edit self, language: Language, start: Moment) {
  if not @forecasts.has((language, start)) { fail Rejection.no_forecast }
  @forecasts.remove((language, start))
}

pub fn Demand.set_override_mode(edit self, is_on: Bool) {
  @is_overridden = is_on
  if not is_on { @overrides.clear() }
}

pub fn Demand.override_required(edit self, language: Language, required: Headcount) {
  require @is_overridden

  @check_room_for(language)
  @overrides.put(language, required)
}
