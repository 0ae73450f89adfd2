// The desk's time, which is Cairo's, with its daylight saving.
import time
import tzdata
import zone

const time_zone: zone.Zone = tzdata.load("Africa/Cairo") else panic("tzdata has Cairo")

// What the clock may say: any time within about 9,000 years of 1970. Arithmetic on a Moment is
// clamped at twice that, where claims about the length of a break would be false.
pub type ClockTime = Moment where -(1 << 58) <= it.micros() <= 1 << 58

// The desk keeps time in whole seconds, so that the seconds that it reports add up exactly.
pub fn to_second(moment: Moment) -> Moment { moment.round_down(1s) }

// Writes a time as RFC 3339, with Cairo's offset at that time.
pub fn format(moment: Moment) -> Text { time_zone.format("%Y-%m-%dT%H:%M:%S%:z", moment) }

expect format(Moment.from_seconds(1_799_312_400)) == "2027-01-07T11:00:00+02:00"
expect format(Moment.from_seconds(1_814_950_800)) == "2027-07-07T12:00:00+03:00"

// Reads RFC 3339 with any offset. A time is refused if `format` couldn't give it back.
pub fn parse(text: Str) -> Moment? {
  moment = try time.parse(text)
  if time.parse(format(moment)) == moment { moment } else { none }
}

pub fn date_at(moment: Moment) -> time.Date { time_zone.to_local(moment).date }

pub fn start_of_day(date: time.Date) -> Moment { time_zone.start_of_day(date) }

// Daylight saving begins at midnight, so this day has none.
expect format(start_of_day(time.Date { year: 2027, month: 4, day: 30 }))
  == "2027-04-30T01:00:00+03:00"
