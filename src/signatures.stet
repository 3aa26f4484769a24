// The name and time that end a comment, in either of these forms:
//
//     Ann 09:00, 1 March 2027 (UTC)
//     [[User:Ann|Ann]] ([[User talk:Ann|talk]]) 09:00, 1 March 2027 (UTC)
import time

const max_name_bytes = 255

pub data Signature { name: Text, at: Moment }

// Names with the same key belong to the same account. Only ASCII case is ignored, because Unicode's
// folding would also join names that sign-up keeps apart, such as "Straße" and "STRASSE".
pub fn name_key(name: Str) -> Text { name.lower_ascii() }

pub fn Signature.key(self) -> (Text, Moment) { (name_key(@name), @at) }

// Whether a member with this name could sign in both forms.
pub fn can_sign(name: Str) -> Bool {
  not name.chars.any(c => c is '[' | ']' | '|') and plain_name(name) == name
}

// Splits a line into its words and the signature that ends it, or returns none if it isn't signed.
pub fn split(line: Str) -> (Str, Signature)? {
  (signed, at) = try split_time(line)
  (words, name) = split_link(signed) else split_plain(signed)
  if not (1 <= name.size <= max_name_bytes) { return none }
  (words.trim_end(), Signature { name, at })
}

fn split_time(line: Str) -> (Str, Moment)? {
  (to_month, year) = last_word(try line.trim_end().strip_suffix(" (UTC)"))
  (to_day, month) = last_word(to_month)
  (to_clock, day) = last_word(to_day)
  (rest, clock) = last_word(to_clock)
  (hour, minute) = (try clock.strip_suffix(",")).cut(':')
  date = try time.Date.of(
    try number(year, max_digits: 4),
    1 + (try time.month_names.find(month)),
    try number(day, max_digits: 2),
  )
  time_of_day =
    try time.TimeOfDay.of(try number(hour, max_digits: 2), try number(try minute, max_digits: 2), 0)
  (rest, date.at(time_of_day))
}

fn number(digits: Str, max_digits: Int) -> Int? {
  if digits.size > max_digits or not digits.bytes.all(b => b.is_digit()) { return none }
  digits.to_int()
}

// Returns what comes before the last word, and that word.
fn last_word(text: Str) -> (Str, Str) {
  start = (text.bytes.find_last_where(b => b.is_space()) else -1) + 1
  (text[..start].trim_end(), text[start..])
}

// The link has to come just before the time. An earlier one only mentions someone.
fn split_link(signed: Str) -> (Str, Str)? {
  (words, target) = try last_link(without_talk_link(signed))
  (words, (try target.strip_prefix("User:")).trim())
}

fn without_talk_link(signed: Str) -> Str {
  (rest, target) = last_link(signed.strip_suffix(")") else return signed) else return signed
  if not target.starts_with("User talk:") { return signed }
  (rest.strip_suffix("(") else return signed).trim_end()
}

// If the text ends with [[target]] or [[target|label]], returns what comes before, and the target.
fn last_link(text: Str) -> (Str, Str)? {
  (opened, inside) = (try text.strip_suffix("]]")).cut_last('[')
  (try opened.strip_suffix("["), (try inside).cut('|').0)
}

fn split_plain(signed: Str) -> (Str, Str) {
  name = plain_name(signed)
  (signed[..signed.size - name.size], name)
}

// The last word, less anything up to a dash, as in "Agreed.--Ann".
fn plain_name(signed: Str) -> Str {
  var name = last_word(signed).1
  for dash in ["--", "—", "–"] {
    while name.cut_text(dash).1 is some(rest) { name = rest }
  }

  name.trim_prefix("-")
}
