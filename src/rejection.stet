// Why a request was rejected. The client gets "ERR", the case's name and its message.
pub table Rejection | ends_connection: Bool | message: Str {
  unknown           | true                  | "that isn't a command that you can send"
  denied            | true                  | "that token isn't valid"
  busy              | true                  | "that token has too many connections"
  args              | false                 | "the command has other arguments"
  bad_name          | false                 | "a name or a language is 1 to 32 of a-z, 0-9, - and ."
  bad_languages     | false                 | "an agent speaks 1 to 32 different languages"
  exists            | false                 | "an agent already has that name"
  roster_full       | false                 | "the roster has no room for another agent"
  signed_out        | false                 | "the agent isn't signed in"
  order             | false                 | "a call follows ready, and wrap-up follows a call"
  missing           | false                 | "there's no such agent"
  bad_number        | false                 | "a number is malformed or out of range"
  bad_time          | false                 | "a time is now, or a whole minute such as 2027-01-07T09:30:00+02:00"
  no_forecast       | false                 | "no forecast starts at that time"
  languages_full    | false                 | "there's no room for another language"
  forecasts_full    | false                 | "the language has no room for another forecast"
  on_break          | false                 | "the agent is on a break"
  has_booking       | false                 | "the agent's other breaks leave no time for it"
  has_offer         | false                 | "the agent has a meal or a prayer on offer"
  no_offer          | false                 | "there's no offer to accept, or it has lapsed"
  no_booking        | false                 | "no break of that kind is booked for that minute"
  several           | false                 | "it isn't clear which break you mean, so give the kind and the time"
  plan_full         | false                 | "six or more bookings are waiting"
  no_room           | false                 | "the agent can't be spared for a rest"
  override          | false                 | "leaders are granting rests by hand"
  no_override       | false                 | "that needs override mode"
  protected         | false                 | "a meal or a prayer can't be recalled"
  no_rest           | false                 | "the agent has no rest to recall"
  bad_period        | false                 | "a period is a day such as 2027-01-07, or a time and a later one, and BOOK's is up to 4 of the next 12 hours"
  long_report       | false                 | "there are too many shortfalls, so ask for a shorter period"
  slow_down         | false                 | "the agent has sent too many commands in the last minute"
}

pub fn Rejection.reply(self) -> Text { "ERR {@name} {@message}" }
