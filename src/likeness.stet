// Judges whether one comment's words could be an edit of another's.
import fnv

// Two texts are alike if they have at least this percentage in common.
const threshold = 60

// A text, prepared so that comparing it takes one pass.
// `words` is sorted
pub type Profile { pub readonly text: Text, words: List<Word>, word_bytes: Int }

data Word is Ordered { hash: u64, size: Int }

pub fn Profile.new(text: Str) -> Profile {
  claim result.text == text and result.word_bytes == word_bytes(text)

  words = text.words().map(word => Word { hash: fnv.hash_64(word), size: word.size })
  Profile { text, words: words.sorted(), word_bytes: word_bytes(text) }
}

fn word_bytes(text: Str) -> Size { text.bytes.count(b => not b.is_space()) }

// Returns none if the text is too long to be like any of its rivals, which takes far less time and
// memory to tell than its profile would.
pub fn profile_against(text: Str, rivals: [Str]) -> Profile? {
  claim if result is some(profile) {
    profile == Profile(text)
  } else {
    every rival in rivals { Profile(rival).likeness(Profile(text)) is none }
  }

  bytes = word_bytes(text)
  if rivals.all(rival => 3 * rival.size < bytes and not adds_lines(text, rival)) { return none }
  Profile(text)
}

// Returns a percentage that ranks how alike the two are, or none if they aren't.
pub fn Profile.likeness(self, other: Profile) -> Int? {
  claim if 0 <= @word_bytes <= @text.size
      and 3 * @text.size < other.word_bytes <= other.text.size
      and not adds_lines(other.text, @text) {
    result is none
  }

  best = max(shared_ends(@text, other.text), shared_words(self, other))
  if best >= threshold { return best }
  if adds_lines(@text, other.text) or adds_lines(other.text, @text) { threshold } else { none }
}

// The same, except that a text's last lines alone don't keep it, however few they are.
pub fn Profile.is_kept_in(self, other: Profile) -> Bool {
  max(shared_ends(@text, other.text), shared_words(self, other)) >= threshold
    or adds_lines(other.text, @text)
}

// This finds a single change, even one that leaves no word of a short comment as it was.
fn shared_ends(a: [u8], b: [u8]) -> Int {
  claim if 3 * a.size < b.size { result < threshold }

  shorter = min(a.size, b.size)
  var head = 0, tail = 0
  while head < shorter and is_same(a[head], b[head]) { head += 1 }
  while head + tail < shorter and is_same(a[a.size - 1 - tail], b[b.size - 1 - tail]) { tail += 1 }
  percentage(2 * (head + tail), a.size + b.size)
}

// A line break is as good as a space.
fn is_same(a: u8, b: u8) -> Bool { a == b or (a.is_space() and b.is_space()) }

// This finds changes that are spread through a longer comment. Short words count for less.
fn shared_words(one: Profile, other: Profile) -> Int {
  claim if 0 <= 3 * one.word_bytes < other.word_bytes { result == 0 }

  // A long text isn't read through for each short one that can't be like it.
  total = one.word_bytes + other.word_bytes
  if percentage(2 * min(one.word_bytes, other.word_bytes), total) < threshold { return 0 }

  (a, b) = (one.words[..], other.words[..])
  var i = 0, j = 0, shared = 0
  while i < a.size and j < b.size {
    if a[i] == b[j] {
      shared += a[i].size
      i += 1
      j += 1
    } else if a[i] < b[j] {
      i += 1
    } else {
      j += 1
    }
  }

  percentage(2 * shared, total)
}

fn percentage(part: Int, whole: Int) -> Int {
  if whole == 0 { 100 } else { 100 * part / whole }
}

// A comment takes in the unsigned lines above it, such as a note on where it was moved from.
fn adds_lines(longer: Str, shorter: Str) -> Bool {
  longer.strip_suffix(shorter)?.ends_with("\n") == true
}
