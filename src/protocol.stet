// Parses a line into a request. README.md lists the commands.
import time
import ./breaks { Kind, Length, MealMinutes, PrayerMinutes }
import ./cairo
import ./demand { Forecast, Headcount }
import ./erlang { AnswerSeconds, CallsPerHour, HandleSeconds, Percent, Target }
import ./names { Language, Languages, Name }
import ./rejection { Rejection }
import ./shift { Work }

// A connection's first line.
pub type Greeting = leader(token: Text) | agent(name: Name, token: Text)

// A terminal's `now` is read when its command is run, which may be in the next minute.
pub type Minute = now | at(Moment)

pub fn Minute.moment(self, now: Moment) -> Moment {
  match self {
    :now => now.round_down(1m)
    :at(moment) => moment
  }
}

pub type TerminalCommand =
  | sign_in
  | sign_out
  | report(Work)
  | request(Kind)
  | book(kind: Kind, from: Minute, to: Minute)
  | accept
  | cancel
  | cancel_booking(kind: Kind, start: Minute)
  | back
  | status
  | times
  | plan

pub type LeaderRequest = query(Query) | command(LeaderCommand)

pub type Query =
  | agents
  | mode
  | lengths
  | floor
  | plan
  | times(Name)
  | forecasts(Language)
  | shortfalls(from: Moment, to: Moment)

pub type LeaderCommand =
  | enroll(name: Name, languages: Languages)
  | set_languages(name: Name, languages: Languages)
  | replace_token(name: Name)
  | remove(name: Name)
  | set_forecast(language: Language, start: Moment, forecast: Forecast)
  | remove_forecast(language: Language, start: Moment)
  | set_length(Length)
  | set_override_mode(is_on: Bool)
  | override(Override)

// What a leader can only do in override mode.
pub type Override =
  | set_required(language: Language, required: Headcount)
  | grant(name: Name, kind: Kind)
  | recall(name: Name)

// Gives a command that's logged as its plainest line. The log would cut a padded one short.
pub fn LeaderCommand.for_log(self) -> Text? {
  match self {
    :remove(name) => "REMOVE {name}"
    :set_length(:meal(minutes)) => "LENGTH meal {minutes}"
    :set_length(:prayer(minutes)) => "LENGTH prayer {minutes}"
    :set_override_mode(true) => "OVERRIDE on"
    :set_override_mode(false) => "OVERRIDE off"
    :override(:set_required(language, required)) => "REQUIRE {language} {required}"
    :override(:grant(name, kind)) => "GRANT {name} {kind.name}"
    :override(:recall(name)) => "RECALL {name}"
    :enroll(_, _) | :set_languages(_, _) | :replace_token(_) => none
    :set_forecast(_, _, _) | :remove_forecast(_, _) => none
  }
}

pub fn parse_greeting(line: [u8]) -> Greeting {
  match words_of(line)[..] {
    ["LEADER", token] => :leader(token)
    ["AGENT", name, token] => :agent(parse_name(name), token)
    else => fail Rejection.unknown
  }
}

pub fn parse_terminal_command(line: [u8]) -> TerminalCommand {
  match words_of(line)[..] {
    ["SIGNIN"] => :sign_in
    ["SIGNOUT"] => :sign_out
    ["STATE", work] => :report(Work.from_name(work) else fail Rejection.args)
    ["REQUEST", kind] => :request(parse_kind(kind))
    ["BOOK", kind, from, to] => :book(parse_kind(kind), parse_minute(from), parse_minute(to))
    ["ACCEPT"] => :accept
    ["CANCEL"] => :cancel
    ["CANCEL", kind, start] => :cancel_booking(parse_kind(kind), parse_minute(start))
    ["BACK"] => :back
    ["STATUS"] => :status
    ["TIMES"] => :times
    ["PLAN"] => :plan
    [word, ..] if is_terminal_word(word) => fail Rejection.args
    else => fail Rejection.unknown
  }
}

fn is_terminal_word(word: Str) -> Bool {
  word is "SIGNIN" | "SIGNOUT" | "STATE" | "REQUEST" | "BOOK" | "ACCEPT" | "CANCEL" | "BACK"
    | "STATUS" | "TIMES" | "PLAN"
}

pub fn parse_leader_request(line: [u8], now: Moment) -> LeaderRequest {
  words = words_of(line)
  match words[..] {
    ["ENROLL", name, languages] => :command(:enroll(parse_name(name), parse_languages(languages)))
    ["SPEAKS", name, languages] =>
      :command(:set_languages(parse_name(name), parse_languages(languages)))
    ["TOKEN", name] => :command(:replace_token(parse_name(name)))
    ["REMOVE", name] => :command(:remove(parse_name(name)))
    ["AGENTS"] => :query(:agents)
    ["FLOOR"] => :query(:floor)
    ["PLAN"] => :query(:plan)
    ["TIMES", name] => :query(:times(parse_name(name)))
    ["FORECAST", language, start, ..] => :command(
      :set_forecast(
        parse_language(language),
        parse_minute(start).moment(now),
        parse_forecast(words[3..]),
      )
    )
    ["UNFORECAST", language, start] =>
      :command(:remove_forecast(parse_language(language), parse_minute(start).moment(now)))
    ["FORECASTS", language] => :query(:forecasts(parse_language(language)))
    ["REPORT", ..] => :query(parse_report(words[1..], now))
    ["LENGTH"] => :query(:lengths)
    ["LENGTH", kind, minutes] => :command(:set_length(parse_length(parse_kind(kind), minutes)))
    ["OVERRIDE"] => :query(:mode)
    ["OVERRIDE", "on"] => :command(:set_override_mode(true))
    ["OVERRIDE", "off"] => :command(:set_override_mode(false))
    ["REQUIRE", language, required] =>
      :command(:override(:set_required(parse_language(language), parse_headcount(required))))
    ["GRANT", name, kind] => :command(:override(:grant(parse_name(name), parse_kind(kind))))
    ["RECALL", name] => :command(:override(:recall(parse_name(name))))
    [word, ..] if is_leader_word(word) => fail Rejection.args
    else => fail Rejection.unknown
  }
}

fn is_leader_word(word: Str) -> Bool {
  word is "ENROLL" | "SPEAKS" | "TOKEN" | "REMOVE" | "AGENTS" | "TIMES" | "FORECAST" | "UNFORECAST"
    | "FORECASTS" | "FLOOR" | "PLAN" | "LENGTH" | "OVERRIDE" | "REQUIRE" | "GRANT" | "RECALL"
}

fn words_of(line: [u8]) -> List<Str> { (line.utf8() else fail Rejection.unknown).words().list() }

fn parse_kind(word: Str) -> Kind { Kind.from_name(word) else fail Rejection.args }

fn parse_name(word: Str) -> Name { Name.of(word) else fail Rejection.bad_name }

fn parse_language(word: Str) -> Language { Language.of(word) else fail Rejection.bad_name }

fn parse_languages(word: Str) -> Languages {
  var languages = List<Language>()
  for part in word.split(',') {
    language = parse_language(part)
    if languages.has(language) { fail Rejection.bad_languages }
    languages.push(language)
  }

  Languages.of(languages) else fail Rejection.bad_languages
}

fn parse_minute(word: Str) -> Minute {
  if word == "now" { return :now }
  moment = cairo.parse(word) else fail Rejection.bad_time
  if moment != moment.round_down(1m) { fail Rejection.bad_time }
  :at(moment)
}

fn parse_number(word: Str) -> Int { word.parse_digits(10) else fail Rejection.bad_number }

fn parse_headcount(word: Str) -> Headcount {
  Headcount.of(parse_number(word)) else fail Rejection.bad_number
}

fn parse_length(kind: Kind, minutes: Str) -> Length {
  match kind {
    :meal => :meal(MealMinutes.of(parse_number(minutes)) else fail Rejection.bad_number)
    :prayer => :prayer(PrayerMinutes.of(parse_number(minutes)) else fail Rejection.bad_number)
    :rest => fail Rejection.args
  }
}

fn parse_forecast(words: [Str]) -> Forecast {
  [calls, handle, ..] = words else fail Rejection.args
  Forecast(
    CallsPerHour.of(parse_number(calls)) else fail Rejection.bad_number,
    HandleSeconds.of(parse_number(handle)) else fail Rejection.bad_number,
    parse_target(words[2..]),
  )
}

fn parse_target(words: [Str]) -> Target {
  match words {
    [] => Target {}
    [percent, seconds] => Target {
      percent: Percent.of(parse_number(percent)) else fail Rejection.bad_number,
      seconds: AnswerSeconds.of(parse_number(seconds)) else fail Rejection.bad_number,
    }
    else => fail Rejection.args
  }
}

fn parse_report(words: [Str], now: Moment) -> Query {
  (from, to) = match words {
    [] => whole_day(cairo.date_at(now))
    [day] => whole_day(time.Date.parse(day) else fail Rejection.bad_period)
    [start, end] => (parse_minute(start).moment(now), parse_minute(end).moment(now))
    else => fail Rejection.args
  }

  if from >= to { fail Rejection.bad_period }
  :shortfalls(from, to)
}

fn whole_day(date: time.Date) -> (Moment, Moment) {
  next = date.plus_days(1) else fail Rejection.bad_period
  (cairo.start_of_day(date), cairo.start_of_day(next))
}
