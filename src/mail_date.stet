// Reads a mail's Date, which says how late the quotes on its sheets can have been made.
import zone { ParsedTime, Zone }

// The latest moment that the Date could mean, or none if it's unreadable. With no time of day,
// that's at the end of the day. With no known zone, it's in UTC-12.
pub fn latest_moment(date: Str) -> Moment? {
  // A day alone is tried first, because `parse_day_and_time` would take it for midnight.
  whole = parse_day_alone(date) else parse_day_and_time(date)
  written = try (whole else parse_before_unreadable_zone(date))
  :unique(moment) = written.moment_in(Zone.new_utc()) else panic("UTC's clocks never change")
  if written.offset is none { moment + 12h } else { moment }
}

// For the usual forms, such as "Thu, 7 Jan 2027 09:05:00 +0900" and "2027-01-07T09:05:00Z". The
// zone may be missing, or in the first form a name that has several meanings, such as IST.
fn parse_day_and_time(date: Str) -> ParsedTime? {
  zone.parse_email_date(date) else zone.parse_iso8601(date)
}

// For a Date with no time of day. It's given 23:59:59, wherever its form would have a time. The
// parsers refuse a second time, so this returns none for a Date that has its own.
fn parse_day_alone(date: Str) -> ParsedTime? {
  (other_words, last_word) = date.cut_last(' ')
  iso_day = date.first_bytes("YYYY-MM-DD".size)
  zone.parse_email_date("{date} 23:59:59")  // Thu, 7 Jan 2027
    else zone.parse_email_date("{other_words} 23:59:59 {last_word else ""}")  // 7 Jan 2027 +0900
    else zone.parse_iso8601("{iso_day}T23:59:59{date[iso_day.size..]}")       // 2027-01-07-05:00
    else zone.parse_iso8601("{date}T235959")                                  // 20270107
}

// How many of a Date's words are tried as the end of its day and time. Each try parses the Date
// from its beginning, so with no limit a huge one would take hours. Even "Thursday, January 7th,
// 2027 at 9:05:07 p.m." has only 11, where a word is a run of letters or a run of digits.
const max_date_words = 32

// For a Date whose end can't be read, such as "7 Jan 2027 09:05 Asia/Tokyo" or "2027-01-07 IST". It
// reads the longest start that it can. The zone is unknown even if that start has one, since the
// rest could change it, as in GMT+9.
fn parse_before_unreadable_zone(date: Str) -> ParsedTime? {
  var longest: ParsedTime? = none, words = 0
  for end in 1..date.size {
    if not is_word_end(date[end - 1], date[end]) { continue }
    longest = parse_start(date[..end], date[end..]) else longest
    words += 1
    if words == max_date_words { break }
  }

  var written = try longest
  written.offset = none
  written
}

fn is_word_end(last: u8, next: u8) -> Bool {
  (last.is_digit() and not next.is_digit()) or (last.is_letter() and not next.is_letter())
}

// Reads the start of a Date. A garbled time isn't guessed at, so no start may leave a part of it
// out.
fn parse_start(start: Str, rest: Str) -> ParsedTime? {
  if parse_day_alone(start) is some(day) {
    return if may_hold_time(rest) { none } else { day }
  }

  if splits_time(start, rest) { return none }

  parse_day_and_time(start) else parse_with_last_word_as_year(start, rest)
}

// Whether what follows a day has digits before any offset, as "25:05 +0900" does and "GMT+9"
// doesn't.
fn may_hold_time(rest: Str) -> Bool {
  before_offset = rest.cut('+').0.cut('-').0
  before_offset.bytes.any(c => c.is_digit())
}

// Whether the rest begins with the minutes or the seconds, as when "09:05:99" is split after
// "09:05".
fn splits_time(start: Str, rest: Str) -> Bool {
  rest.bytes is [':', '0'..='9', ..] and start.count(":") < 2
}

// For a Date whose year follows its zone, such as "Thu Jan 7 09:05:00 GMT+9 2027".
fn parse_with_last_word_as_year(start: Str, rest: Str) -> ParsedTime? {
  year = try rest.cut_last(' ').1
  if not start.has(':') or year.parse_digits(10) is none { return none }

  parse_day_and_time("{start} {year}")
}
