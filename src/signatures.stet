// The name and time that end a comment, in either of these forms:
//
//     Ann 09:00, 1 March 2027 (UTC)
//     [[User:Ann|Ann]] ([[User talk:Ann|talk]]) 09:00, 1 March 2027 (UTC)
//
// The second may be decorated, as with bold type or more links. README.md gives the rule.
import time
import server/account
import ./decoration { Links }

const max_name_bytes = 255
const max_member_name_bytes = 64

pub data Signature { name: Text, at: Moment }

// Names with the same key belong to the same account. Only ASCII case is ignored, because Unicode's
// folding would also join names that sign-up keeps apart, such as "Straße" and "STRASSE".
pub fn name_key(name: Str) -> Text { name.lower_ascii() }

pub fn Signature.key(self) -> (Text, Moment) { (name_key(@name), @at) }

// The name, less what respacing a link could change in it.
pub fn Signature.signer(self) -> Text { name_key(@name).words().list().join(" ") }

// Whether a member with this name could sign in both forms, and not be taken for an ornament.
pub fn can_sign(name: Str) -> Bool {
  not name.chars.any(c => c is '[' | ']' | '|' | '#')
    and plain_name(name) == name
    and not decoration.is_ornament(name)
}

// Whether sign-up allows this name. server/members doesn't offer its own part of the rule as a
// function, so that's repeated here, and scenes/accounts.tests compares the two.
pub fn could_be_member(name: Str) -> Bool {
  1 <= name.size <= max_member_name_bytes
    and can_sign(name)
    and account.is_visible_name(name)
    and not (name.has('/') or name == "." or name == "..")
}

// A member's signature, which needs no space before it. It's in the second form, unless a link
// would name someone else, as it does for a member who joined with a #.
pub fn write(name: Str, at: Moment) -> Text {
  (date, clock) = (time.date(at), time.time_of_day(at))
  day = "{date.day} {time.month_names[date.month - 1]} {date.year}"
  when = "{clock.hour.zero_pad(2)}:{clock.minute.zero_pad(2)}, {day} (UTC)"
  links = "[[User:{name}|{name}]] ([[User talk:{name}|talk]])"
  if split_name(links).1 == name { "{links} {when}" } else { "--{name} {when}" }
}

// Splits a line into its words and the signature that ends it, or returns none if it isn't signed.
pub fn split(line: Str) -> (Str, Signature)? {
  (signed, at) = try split_time(line)
  (words, name) = split_name(signed)
  if not fits(name) { return none }
  (words.trim_end(), Signature { name, at })
}

fn fits(name: Str) -> Bool { 1 <= name.size <= max_name_bytes }

fn split_name(signed: Str) -> (Str, Str) {
  // Stored comments are read again, so one that was signed by the simple forms has to stay signed.
  claim if fits((split_link(signed) else split_plain(signed)).1) { fits(result.1) }

  simple = split_link(signed) else split_plain(signed)
  if could_be_member(plain_name(signed)) { return simple }
  (words, name) = split_decorated(signed) else return simple

  // Where both give one name, the simple form is the surer guide to where the words end.
  if fits(name) and name != simple.1 { (words, name) } else { simple }
}

fn split_time(line: Str) -> (Str, Moment)? {
  (to_month, year) = last_word(try line.trim_end().strip_suffix(" (UTC)"))
  (to_day, month) = last_word(to_month)
  (to_clock, day) = last_word(to_day)
  (rest, clock) = last_word(to_clock)
  (hour, minute) = (try clock.strip_suffix(",")).cut(':')
  date = try time.Date.of(
    try number(year, max_digits: 4),
    1 + (try time.month_names.find(month)),
    try number(day, max_digits: 2),
  )
  time_of_day =
    try time.TimeOfDay.of(try number(hour, max_digits: 2), try number(try minute, max_digits: 2), 0)
  (rest, date.at(time_of_day))
}

fn number(digits: Str, max_digits: Int) -> Int? {
  if digits.size > max_digits or not digits.bytes.all(b => b.is_digit()) { return none }
  digits.to_int()
}

// Returns what comes before the last word, and that word.
fn last_word(text: Str) -> (Str, Str) {
  start = (text.bytes.find_last_where(b => b.is_space()) else -1) + 1
  (text[..start].trim_end(), text[start..])
}

fn split_decorated(signed: Str) -> (Str, Str)? {
  links = Links(signed)
  (before, name) = try signers_link(signed, links)
  (without_opening(before, name, links), name)
}

// Finds the last "User:" link in the decoration that ends the text, or else the last "User talk:"
// link, and returns what comes before it, and whom it names.
fn signers_link(text: Str, links: Links) -> (Str, Str)? {
  from text

  var rest = text, talk: (Str, Str)? = none
  while decoration.last_piece(rest, links) is some((before, piece)) {
    if piece is :link(target) {
      if name_in(target, "User:") is some(name) { return (before, name) }
      if talk is none and name_in(target, "User talk:") is some(name) { talk = (before, name) }
    }

    rest = before
  }

  talk
}

fn name_in(target: Str, prefix: Str) -> Str? {
  from target

  if target.size < prefix.size { return none }
  start = target.first_bytes(prefix.size)
  if not start.replace("_", " ").equals_no_case_ascii(prefix) { return none }
  without_anchor(target[start.size..])
}

// A name ends at a #. One that begins with it is kept whole, since stored comments have to stay
// signed.
fn without_anchor(page: Str) -> Str {
  name = page.cut('#').0.trim()
  if name.is_empty() { page.trim() } else { name }
}

// Drops the part of a signature that comes before its link. Left among the words, it would make all
// of its signer's short comments look alike. Punctuation and other links may be words, and stay.
fn without_opening(text: Str, signer: Str, links: Links) -> Str {
  from text

  var words = text, rest = text, is_joined = true  // to the link, with no space between
  while decoration.last_piece(rest, links) is some((before, piece)) {
    match piece {
      :opening_tag => words = before
      :closing_tag => if not is_joined { break }
      :link(target) => {
        name = name_in(target, "User:") else name_in(target, "User talk:")
        if not is_joined or name != signer { break }
        words = before
      }
      :entity | :symbol('\'') => if is_joined { words = before }
      :symbol(symbol) => if symbol.is_space() { is_joined = false }
    }

    rest = before
  }

  words
}

// The link has to come just before the time. An earlier one only mentions someone.
fn split_link(signed: Str) -> (Str, Str)? {
  (words, target) = try last_link(without_talk_link(signed))
  (words, without_anchor(try target.strip_prefix("User:")))
}

fn without_talk_link(signed: Str) -> Str {
  (rest, target) = last_link(signed.strip_suffix(")") else return signed) else return signed
  if not target.starts_with("User talk:") { return signed }
  (rest.strip_suffix("(") else return signed).trim_end()
}

// If the text ends with [[target]] or [[target|label]], returns what comes before, and the target.
fn last_link(text: Str) -> (Str, Str)? {
  (opened, inside) = (try text.strip_suffix("]]")).cut_last('[')
  (try opened.strip_suffix("["), (try inside).cut('|').0)
}

fn split_plain(signed: Str) -> (Str, Str) {
  name = plain_name(signed)
  (signed[..signed.size - name.size], name)
}

// The last word, less anything up to a dash, as in "Agreed.--Ann".
fn plain_name(signed: Str) -> Str {
  var name = last_word(signed).1
  for dash in ["--", "—", "–"] {
    while name.cut_text(dash).1 is some(rest) { name = rest }
  }

  name.trim_prefix("-")
}
