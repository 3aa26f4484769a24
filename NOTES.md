# Notes

There are no open questions. README.md's limits give the known cases in which the program falls
short of the rules below.

## What must always hold

1. Only a truly new comment tells me of anything. A forgery or an edit doesn't, and moving,
   archiving or restoring a comment never announces it as new.
2. My subscription stays with its discussion when that's renamed or moved, and whatever anyone does
   to a copy of it.
3. Nobody can put words in my mouth. A comment that someone else signs with my name is flagged,
   however the signature is decorated, and is never presented as my reply.
4. Each comment that I add and sign is mine, and reaches its subscribers and the others whom it
   should, exactly once each, however many reasons it has. That goes for any signature that names
   me by the rule in README.md, and for four tildes, however many I type in a minute.
5. If someone changes my words, adds to my signed line or removes my words, the administrators can
   see who did it and what I wrote.
6. A save never wipes out another that its editor hasn't seen, and one that was acknowledged is
   never lost.
7. Only I can see or change my subscriptions, watches, mutes and inbox. Not even an administrator
   can tell what they are.
8. A line that someone else saved on the page, above my signed line, is never presented as part of
   my new comment, and mentions nobody for me. "On the page" means in the page's last save.
9. What others have saved under my signature never gets my reply refused.
10. A member whom I've muted reaches me only through my own subscriptions.
11. Apart from the signatures that are filled in, a page is stored exactly as I sent it.

## Other rules

**Names and signatures**
- Besides what README.md says of it, a name is one word of up to 64 bytes, with no square brackets,
  bars, slashes, long dashes or invisible characters, and doesn't begin with a hyphen. An account
  can't be renamed or deleted.
- A member who joined with a `#`, or with no letter or digit, can still log in and sign with a plain
  name. But just after a link to someone else, as in `[[User:Bo]] ★`, a name like `★` is decoration.
- A signature's name is compared without regard to ASCII case. A plain name may follow a dash, as in
  `--Ann`.
- In a signature, a tag begins with `<` and a letter, `/` or `!`, and has no angle brackets inside.
  A link inside a tag, or in another link's label, doesn't count. Letters and digits are those of
  any script.
- A signature's time has to be a real one.
- Someone else's signature that's ahead of the clock is refused only if it has never been saved. The
  message quotes it as it's written, up to its last 1,000 bytes.

**Four tildes**
- Only a line feed or the end of the page ends their line.
- For a member who joined with a `#`, they become `--Bo#top` and the time, as a link would name Bo.
- A line that an earlier release stored with them stays as text while it's on its page, until its
  words are changed. Whoever changes them signs it. A further copy that's added there is signed,
  unless the same save puts the old one below another line, so that either could be the old one.
- It also stays as text when it's moved or restored, on any page, if it's below a line that it has
  been below before, or opens a section as it has before. Anywhere else, it's taken as newly typed.
  A signed line above it is known by its signature. Spacing, indentation and blank lines make no
  difference.

**What a comment is**
- It's as deep as its signed line, and takes in the unsigned lines above, back to the first at that
  depth with none further out in between. It may also end in the last item of its own list.
- Unsigned lines that the page already had aren't presented as part of a new comment below them,
  and nor is anything above them, unless the save only adds the signature, to a line that's then
  nowhere on the page unsigned. Even then, it gets only those that its signer saved. Nor do they
  join a comment that its author moves below them.
- Nor does a comment get a line that someone else saved as part of another, as when it's put between
  that one's paragraphs. The other comment is then `altered`, since it has lost them.
- A line was saved by whoever last changed its words, or put it on the page. Its spacing,
  indentation and position make no difference. If someone else breaks it or cuts it short where it
  stands, it's nobody's. Of lines with the same words, each is known by the signed line or heading
  above it and the signed line below.
- It isn't known who saved an earlier release's lines, or those that come in a save that also pastes
  or restores someone else's comment, so they count as someone else's. But the lines of a comment
  that's as it was first saved are its saver's.
- Unsigned text is nobody's, so edits to it aren't listed. But a line that's changed or added just
  above a comment, and parses as part of it, is an edit of that comment.
- A line that was stored as unsigned before decorated signatures were read stays unsigned, on any
  page, until its text is changed. Nobody knows who saved it. An example is one that ends in
  `[[User:Bo]] --` and a time.
- Spacing, line breaks and indentation aren't changes to a comment's words. But one that leaves
  unsigned words on a line with the comment's own, or changes who signed it, counts as typing those
  words or that signature. Line breaks that an earlier release had already let through, and that
  were still on a page, keep the reading that it gave them.

**What counts as an edit, and so isn't new.** Words are alike if about 60% of them are the same,
with or without the unsigned lines above them that were already there.
- To replace a comment, one that's signed with tildes needs its place or like words. It needs both,
  unless the other has that very signature. Then any words in its place will do, even as that's
  renamed or edited, and so will like words elsewhere on the page, if its old place is still there.
  So Bo can archive one "Done." and write the next in the same save, and that one is announced.
  Words like a forgery's are that forgery, as below. The rest of this list is for signatures that
  are typed or pasted.
- A comment's very words and signature, below other unsigned lines or none.
- Any text with the signature of a comment that leaves the page in the same save.
- Words that are alike, in the same place and under the same name, with a new time. A section's
  first comment keeps its place when the section is renamed, if that stays next to the same section
  above or below it. So a notice that's replaced by one just like it, from the same person, is an
  edit.
- Words that are alike, with the signature of a comment that's on another page or on none. If it's
  on none, the same place is enough. A place is the parent comment, or else the heading. A parent
  that was edited since the comment left, or is itself signed again, is a different place.
- An author's words that are like any that their comment has had under that signature, even if the
  comment stays on the same page. Anyone else's, beside the comment itself, are a forgery.
- But for ten minutes, an author's like words on the same page, or in a different place on a second
  page, are a new comment, unless other moved comments come with them.
- A forged comment stays flagged, whoever edits or moves it. New words under its signature that are
  like any that it has had are that comment, on any page, unless they're also like the real comment
  that they'd be an edit of. If its supposed signer writes unlike words, they're a new comment.
- That includes an honest comment that was flagged because an earlier release misread its
  decoration. It's recognized by the name that its signature gives now, but a wording keeps its
  `signed_as`. To have it announced, its author can sign it again with a new time.
- If someone else has changed a comment's time, its author's unlike words with that time are a new
  comment.
- An author who edits their altered comment makes all of its words their own again.
- Of identical comments, one that's moved is known by the comments that come with it, or by its
  parent or heading. Failing those, it's the one that was last cut, by this editor or from this
  page.

**Sections and inboxes**
- A section is known by its comments, then by its heading, and if it has no comments by its
  neighbors. So a new heading in the place of an empty section counts as a renaming.
- If a section is merged into another, its subscription is quiet until it's split off again.
- A second copy of a section on the same page is a different section.
- A copy on another page shares the section's id and subscribers. Once it has none of the section's
  comments that it came with, and another page has the section, it's a new section.
- If one editor cuts all of a section's comments and pastes them as a section of another page, in
  either order, the pasted section has its id and subscribers. So does a heading that stays behind,
  with or without a note, and that's still the original. The pasted one isn't split off when it
  loses the comments that it came with, unless the first of them has been put back.
- A copy becomes the original if one editor both pastes it and cuts the original, in either order,
  or if it's pasted while no page has the section. If the section is then put back where it came
  from, whichever of the two first loses all that it came with is the copy.
- A subscription and an inbox give the original's `heading`, or a copy's if the original isn't on a
  page in the subscription's `now_on`.
- An inbox shows a comment as it was first saved, even if that's since been changed or removed.
- A comment that was saved before there were replies, mentions and watches arrives only by
  subscription.
- For a watch, the text above a page's first heading is a section, and a forgery counts as a comment
  above. A new comment that's put at the top of an old section reaches watchers too.

**Mentions**
- They're read from the text that an inbox shows, which has the signature, and none of the unsigned
  lines above that were already there.
- ASCII case doesn't matter in `User:`, `ping`, `reply to` or `nowiki`, and nor do spaces around
  `ping` or `reply to`.
- What `<nowiki>` or `<!--` hides is read as if it weren't there, so neither opens inside the other.
- A link names nobody if another `[[` comes before its name ends. A ping has to be closed. It may be
  inside another template, but a part that has a template inside it isn't a name.
- Names that differ only in ASCII case are one name. `mentioned` also lists those who have muted
  the saver.

**The administrators' lists**
- Authors' changes to their own comments aren't listed, nor are moves within a page.
- A pasted comment is also listed as reworded, unless it has the words that some page has for it,
  that it was last saved with, or that were last cut by this editor or from this page.
- A removal is a move if the comment is also on another page in like words. Only 20 of its other
  wordings are weighed, and one that has just its last lines isn't like it.
- It's also a move if the next thing that happens to it is that the same editor pastes it on another
  page, in like words or in ones that are listed as rewording it.
- A removal is also a move if its editor has pasted an identical comment on another page, and it's
  still there. Each such paste accounts for one removal.

**Limits**
- A title has 1 to 255 bytes, and its case counts. A page is sent with up to 2 MiB (400 if it has
  more). Once it's signed, it has up to 2 MiB, 5,000 comments and 2,000 sections, with headings of
  up to 1,000 bytes (413). Only its latest revision is kept, along with every wording of its
  comments. The limits below also count the text as it's signed.
- A save that needs over 250,000 comparisons, as when it edits over 500 comments that share one
  signature, gets 422. Each earlier wording under that signature may count as one of them, up to 500
  for each new text. So a save with at most 500 new texts is never refused for this.
- Under one signature, which is a name and a minute, its signer may save 10,000 wordings and 16 MiB,
  and everyone else together may save as much again (422). That's two of the fullest pages, or eight
  of the longest. Each new text counts, with the unsigned lines above it, and an earlier release's
  count as everyone else's. Words that are on record can always be kept, moved, restored or removed.
  Where an earlier release let far more pile up, a reply nearly as long as those forgeries may get
  413.
- A comment is shown as it was first spaced. A page's comments may have had up to 2 MiB more
  spacing than they have on it (422).
- A member's saves may add about 100 MB in a UTC day (429).
- A member may have 5,000 subscriptions, counting ended ones that still have comments in the inbox
  (409).
- A member may have 5,000 watches and 5,000 mutes (409). Ended ones don't count.
- `now_on` names at most 20 pages, which are the first by title.
- A part of an inbox ends early once it has 4 MiB of text.
