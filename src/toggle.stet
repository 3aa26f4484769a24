// Something that a member turns on and off, such as a subscription to one section. A comment is
// stored once, however many it reaches, and an inbox is read from the times that its owner's
// toggles were on. Those are given by ids, which sort in the order that they were made.

// The ids after `after`, up to and including `through`. It has no `through` while it goes on.
pub data Span { after: Text, through: Text? = none }

pub fn Span.covers(self, id: Str) -> Bool { @after < id and id <= (@through else id) }

// Stopping ends the last span, so that what has already arrived stays in the inbox.
pub data Toggle { spans: List<Span> = [] }

pub fn Toggle.is_active(self) -> Bool { @spans.last() is some(span) and span.through is none }

// Whether it was on when the comment with this id was saved.
pub fn Toggle.covers(self, id: Str) -> Bool { @spans.any(span => span.covers(id)) }

// `now` is an id that has just been made.
pub fn Toggle.start(edit self, now: Str) {
  claim @is_active()

  // It changes nothing for the comments that have been saved.
  claim every id: Text {
    if id <= now { @covers(id) == (old self).covers(id) }
  }

  if not @is_active() { @spans.push(Span { after: now }) }
}

// `latest` is the latest comment that it could apply to, if there is one.
pub fn Toggle.stop(edit self, latest: Str?) {
  // It changes nothing for the comments that have been saved.
  claim every id: Text {
    if latest is some(last) and id <= last { @covers(id) == (old self).covers(id) }
  }

  if not @is_active() { return }
  span = @spans.pop() else panic("an active toggle has a span")
  if latest is some(through) and through > span.after { @spans.push(Span { ..span, through }) }
}

// Takes this comment and all earlier ones out of the inbox.
pub fn Toggle.clear(edit self, through: Str) {
  @spans.retain(span => span.through is none or (span.through else "") > through)
  for edit span in @spans {
    if span.after < through { span.after = through }
  }
}
