const nine = "09:00, 1 March 2027 (UTC)"

fn read_as(line: Str) -> Text {
  (words, signature) = split(line) else return "unsigned"
  "{words}/{signature.name}/{time.format(signature.at)}"
}

test "a plain signature is the word before the time" {
  expect read_as("Yes. Ann {nine}") == "Yes./Ann/2027-03-01T09:00:00.000Z"
  expect read_as("Émile 23:59, 29 February 2028 (UTC) ") == "/Émile/2028-02-29T23:59:00.000Z"
  dash = each("--", " —", " – ", " -", "---")
  expect split("Yes.{dash}Mary-Ann {nine}")?.1.name == "Mary-Ann"
}

test "a linked signature names the link's target" {
  link = each(
    "[[User:Ann]]",
    "[[User:Ann|Annie B]]",
    "[[User:Ann|Ann]] ([[User talk:Ann|talk]])",
    "[[User:Ann|Ann]] ([[User talk:Bo|talk]])",
  )
  expect read_as("Ask [[User:Bo]]. {link} {nine}")
    == "Ask [[User:Bo]]./Ann/2027-03-01T09:00:00.000Z"
}

fn signer(text: Str) -> Text { split("{text} {nine}")?.1.name else "unsigned" }

test signer {
  // A word that could be a member's name comes first, even if it looks like decoration.
  "[[User:Ann]] ★"                            => "Ann"
  `[[User:Ann]]<b id="a b">`                  => `b">`
  "[[User:Ann]] Bo★"                          => "Bo★"
  "[[User:Ann]] &a;b"                         => "&a;b"
  "[[User:Ann]] &a;&b;"                       => "Ann"
  "[[User:Ann]]--Bo"                          => "Bo"
  "[[User:Ann]] ."                            => "Ann"
  "[[User:Ann]] {"★".repeat(22)}"             => "Ann"
  "[[User:Ann]] —"                            => "Ann"
  "[[User:Ann]]{"<b></b>".repeat(40)}"        => "Ann"

  // Those who joined under names that are now refused can still sign with them.
  "Yes. ★"                                    => "★"
  "Yes. &nbsp;"                               => "&nbsp;"
  "Yes. Bo#top"                               => "Bo#top"

  // Brackets that make no link or tag are only symbols.
  "<sup>[[[User talk:Ann|talk]]]</sup>"       => "Ann"
  "<[[User:Ann]]>"                            => "Ann"
  "[[User:Ann]] ]]"                           => "Ann"

  // The target is taken up to any anchor, and a label never counts.
  "[[User:Ann #top|Ann]]"                     => "Ann"
  "[[User:#top]]"                             => "#top"
  "<b>[[User: Mary_Ann |Bo]]</b>"             => "Mary_Ann"
  "<b>[[User:Ann/Essay|Ann]]</b>"             => "Ann/Essay"
  "[[User:Ann|[[User:Bo|Bo]]]]"               => "Ann"
  "<b>[[Tea|User:Ann]]</b>"                   => "<b>[[Tea|User:Ann]]</b>"

  // A letter or a digit ends the decoration, and without a usable link the last word is the name.
  "[[User:Ann]] <sup>é</sup>"                 => "<sup>é</sup>"
  "[[User:Ann]] <3>[[Tea]]"                   => "<3>[[Tea]]"
  "[[User:Ann]] nbsp;</b>"                    => "nbsp;</b>"
  "<b>[[User:]]</b>"                          => "<b>[[User:]]</b>"
  "<b>[[User:{"a".repeat(256)}|Ann Lee]]</b>" => "Lee]]</b>"
  "[[Tea]] --"                                => "unsigned"
}

test "the markup around a link is part of the signature, and what comes before is not" {
  words = each("", "Yes.", "See [[Tea]].", "[[User talk:Ann]]", "<big>👍</big>", "''So'' :)")
  signature = each(
    "'''[[User:Ann|Ann]]'''",
    `<span style="color: red"> ★ <b>[[User:Ann]]</b></span>`,
    "<b>[[User:Ann|A]]</b><i>[[User:Ann|nn]]</i>&nbsp;[[User talk:Ann|talk]]",
  )
  expect split("{words} {signature} {nine}")?.0 == words
}

test "a mention isn't a signature" {
  expect split("Thanks, [[User:Bo]] Ann {nine}")?.1.name == "Ann"
}

test "a line is unsigned unless it ends in a name and a real time" {
  line = each(
    "",
    "Yes. Ann",
    nine,
    "Yes. -- {nine}",
    "Ann wrote at {nine} that it's so",
    "Ann 24:00, 1 March 2027 (UTC)",
    "Ann 09:00, 29 February 2027 (UTC)",
    "Ann 09:00, +1 March 2027 (UTC)",
    "Ann 09:00, 1 Smarch 2027 (UTC)",
    "Ann 09:00, 1 March 99999999999999999999 (UTC)",
  )
  expect split(line) is none
}

test "a name that can sign is read back in both forms" (words: Text, name: Text) {
  if not can_sign(name) or not (1 <= name.size <= 64) { return }
  if could_be_member(name) or not words.contains("[[") {
    expect split("{words} {name} {nine}")?.1.name == name
  }

  expect split("{words} [[User:{name}|me]] {nine}")?.1.name == name
}

expect can_sign("Mary-Ann") and can_sign("राम")
expect not ["Ann Lee", "a|b", "[[a]]", "a--b", "-a", "a—b"].any(name => can_sign(name))

fn written(name: Str, at: Str) -> Text { write(name, time.parse(at) else panic("it's a time")) }

test "a signature is written with two digits for the hour and the minute, but not for the day" {
  links = "[[User:bO|bO]] ([[User talk:bO|talk]])"
  expect written("bO", "2027-01-07T09:05:59Z") == "{links} 09:05, 7 January 2027 (UTC)"
  expect written("bO", "2028-01-01T00:59:00+01:00") == "{links} 23:59, 31 December 2027 (UTC)"
  expect written("Bo#top", "2028-02-29T00:00:00Z") == "--Bo#top 00:00, 29 February 2028 (UTC)"
}

const awkward = "[,[[,]],|,(,<b ,>,&,;,-,—, ,_,:,~,★,Ann,[[User:,[[User:Ann]],[[User talk:Ann]]"

fn markup(picks: [u8]) -> Text {
  pieces = awkward.split(',').list()
  picks.map(pick => pieces[Int(pick) % pieces.size]).join("")
}

test "a written signature is its member's, whatever comes just before it" (
  before: List<u8>,
  drawn: Text,
  picks: [u8; 2],
  minutes: u32,
) {
  at = Moment.from_seconds(60 * Int(minutes / 2))
  joinable = [drawn, "{markup(picks)}a", "a{markup(picks)}"].filter(name => could_be_member(name))
  for name in joinable + ["Bo", "★", "Bo#top", "#top", "C#", "Site Admin", "a|b"] {
    expect split(markup(before) + write(name, at))?.1 == Signature { name, at }
  }
}
