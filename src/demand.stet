// How many agents each language needs at any time.
import server/store
import ./erlang { CallsPerHour, HandleSeconds, Target }
import ./names { Language, max_languages }
import ./rejection { Rejection }

const max_forecasts_per_language = 3_000  // a month of quarter hours

pub type Forecast {
  pub readonly calls: CallsPerHour,
  pub readonly handle: HandleSeconds,
  pub readonly target: Target,
  pub readonly required: Size,
}

pub Forecast is store.Row

pub fn Forecast.new(calls: CallsPerHour, handle: HandleSeconds, target: Target) -> Forecast {
  Forecast { calls, handle, target, required: erlang.required_agents(calls, handle, target) }
}

pub type Headcount = Int where 0 <= it <= 1_000_000

pub type Demand {
  // A forecast holds from its start until the language's next one.
  forecasts: store.Table<(Language, Moment), Forecast> = store.Table(),

  // In override mode, a leader's own number for a language replaces all of its forecasts.
  pub readonly is_overridden: Bool = false,
  overrides: store.Table<Language, Headcount> = store.Table(),
}

pub Demand is store.Tables

pub fn Demand.new() -> Demand { Demand {} }

// The languages that may need agents, in alphabetical order.
pub fn Demand.languages(self) -> List<Language> {
  var languages = List<Language>(), next = @forecasts.all().limit(1).keys()
  while next.pop() is some((language, _)) {
    next = @forecasts.all().after(language).limit(1).keys()
    languages.push(language)
  }

  for language in @overrides.all().keys() { languages.push_unique(language) }
  languages.sorted()
}

pub fn Demand.required(self, language: Language, at: Moment) -> Size {
  if @overrides.get(language) is some(required) { return required }

  var begun = @forecasts.all().under(language).through((language, at)).reversed()
  latest = begun.next() else return 0
  latest.value().required
}

pub fn Demand.forecasts_for(self, language: Language) -> List<(Moment, Forecast)> {
  @forecasts.all().under(language).map(row => (row.key().1, row.value()))
}

fn Demand.check_room_for(self, language: Language) {
  languages = @languages()
  if languages.size >= max_languages and not languages.has(language) {
    fail Rejection.languages_full
  }
}

pub fn Demand.set_forecast(
  edit self,
  language: Language,
  start: Moment,
  forecast: Forecast,
  now: Moment,
) {
  @check_room_for(language)
  @forecasts.put((language, start), forecast)

  // Of the forecasts that have begun, only the latest still matters.
  var superseded = @forecasts.all().under(language).through((language, now)).keys()
  _ = superseded.pop()
  for key in superseded { @forecasts.remove(key) }

  if @forecasts.count_under(language) > max_forecasts_per_language { fail Rejection.forecasts_full }
}

pub fn Demand.remove_forecast(edit self, language: Language, start: Moment) {
  if not @forecasts.has((language, start)) { fail Rejection.no_forecast }
  @forecasts.remove((language, start))
}

pub fn Demand.set_override_mode(edit self, is_on: Bool) {
  @is_overridden = is_on
  if not is_on { @overrides.clear() }
}

pub fn Demand.override_required(edit self, language: Language, required: Headcount) {
  require @is_overridden

  @check_room_for(language)
  @overrides.put(language, required)
}
