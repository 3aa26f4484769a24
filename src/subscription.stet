// One member's subscription to one section. A comment is stored once, however many subscribe, and
// an inbox is read from the times that its owner was subscribed. Those are given by ids, which sort
// in the order that they were made.

// The ids after `after`, up to and including `through`. It has no `through` while it goes on.
pub data Span { after: Text, through: Text? = none }

// Unsubscribing ends the last span, so that what has already arrived stays in the inbox.
pub data Subscription { spans: List<Span> = [] }

pub fn Subscription.is_active(self) -> Bool { @spans.last() is some(span) and span.through is none }

// `now` is an id that has just been made.
pub fn Subscription.start(edit self, now: Str) {
  claim @is_active()

  if not @is_active() { @spans.push(Span { after: now }) }
}

// `latest` is the section's latest comment, if it has one.
pub fn Subscription.stop(edit self, latest: Str?) {
  if not @is_active() { return }
  span = @spans.pop() else panic("an active subscription has a span")
  if latest is some(through) and through > span.after { @spans.push(Span { ..span, through }) }
}

// Takes this comment and all earlier ones out of the inbox.
pub fn Subscription.clear(edit self, through: Str) {
  @spans.retain(span => span.through is none or (span.through else "") > through)
  for edit span in @spans {
    if span.after < through { span.after = through }
  }
}
