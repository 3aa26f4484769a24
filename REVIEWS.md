# Reviews

Since these were written, the first review's bugs 1 to 3 have been fixed, and so have its first two
gaps and the second review's bugs 1, 3 and 8. The rest are open.

## 7 January 2027, of 91c992f

I ran the built server with the members Ann, Bo, Cy and Mal, and some cases on data that de5047b had
saved. Rule numbers are those of NOTES.md. These were fine:

- Odd names (`A<b`, `{{ping`, `x~~~~`, `<nowiki>`, 64 bytes) and markup before the tildes.
- Pages at and just over the limits. Nine shapes of 2 MiB page were each saved, answered, edited and
  archived in under half a second a save. Editing 500 comments of one signature took up to 1.5 s.
- Three savers at once, with a kill and a restart. All 180 acknowledged replies arrived, once each.
- Strangers and ordinary members on others' routes, a repeated request, and bad paging values.
- Ordinary replies and archiving around an earlier release's tildes.

### Bugs, worst first

**1. Someone else's unsigned line is presented as Bo's words.** Cy mutes Mal. Ann saves the first
two lines, Mal adds the third, and Bo adds the fourth:

    == Meetup ==
    Who is coming? Sign below. ~~~~
    # {{ping|Cy}} You are a liar and I quit.
    # ~~~~

- *Right:* Bo's comment has none of Mal's line, and Cy gets nothing (rules 3 and 12). Bo added an
  item of his own, and didn't sign a line that was there.
- *Seen:* The comment begins with Mal's line, and has the `author` Bo and no flag. Ann gets it as
  Bo's `reply`, and Cy as his `mention`. The administrators' list is empty.

**2. Archiving a section gives its replies to another section's subscribers.** Ann saves the first
four lines at once, and Bo adds the fifth:

    == Tea ==
    Please review. ~~~~
    == Coffee ==
    Please review. ~~~~
    :Too bitter. ~~~~

Cy subscribes to Coffee, and Mal to Tea. Ann moves Coffee to an archive page under the heading
`Coffee (closed)`, pasting first or cutting first. Bo adds another reply there.

- *Right:* Cy gets the reply and Mal doesn't (rules 2, 4 and 9). Bo's first reply went with the
  section, and was never in Tea.
- *Seen:* Cy gets nothing, and her subscription's `now_on` is empty. Mal gets the reply, and Tea is
  said to be on both pages. They're also mixed up if one save removes Tea and renames Coffee. With
  different opening words, all is well.

**3. A new reply is never announced.** Bo's `:I agre with this. ~~~~`, under Ann's comment, was
saved over ten minutes ago. He corrects it and signs it again, as `:I agree with this. ~~~~`. In a
second save in that minute, he answers Cy in another section of the page with
`:I disagree with this. ~~~~`.

- *Right:* The answer is new, and reaches Cy and that section's subscribers (rules 4 and 14). It has
  other words and another parent, and the corrected comment still stands.
- *Seen:* `signed` is 1, `new_comments` is empty, and nobody is told. The two comments share an id.
  If his first save is a new comment instead of a correction, the answer is announced.

**4. Removing one's own comment marks the next one as altered.** Ann, Mal, Bo and Cy each save a
line, in that order. Then Bo removes his own, and changes nothing else.

    First or last? ~~~~
    :Who cares?
    :Last. ~~~~
    :First. ~~~~

- *Right:* Cy's comment stays hers, and nothing is listed. No line was changed or added above it,
  and an author's changes to their own comments aren't listed.
- *Seen:* Cy's comment has no `author`, is flagged `altered`, and begins with "Who cares?". The
  administrators are told that Bo `reworded` it. The same happens to the second comment under a
  `{{Notice|…}}` banner when the first is archived.

**5. Planted forgeries get a large save refused, and hold up other writes.** Mal saves about 10,000
forgeries under Bo's signature for a minute that's two minutes ahead. Each has 290 random words, or
1.6 KB. (Three saves of 500 go through, and then saves of 60.) Bo saves 100 comments of that size,
signed with that minute.

- *Right:* Bo's save succeeds (rule 10), in well under a second. With nothing planted, 500 such
  comments take 0.03 s.
- *Seen:* It gets 422 `over_cpu` after 5 s. With about 3,000 planted, one comment takes 0.1 s, 100
  take 2.4 s, and 500 are refused. Mal's own saves take 3 to 5 s each, where README.md gives half a
  second for the largest, and says that other writes wait. Those that are refused cost him no quota.

**6. Signing late with `--~~~~` drops all but the last line.** Bo saves `:{{ping|Cy}} One.` and
`:Two.` as two unsigned lines. In his next save he adds ` --~~~~` to the second.

- *Right:* The comment has both lines, and mentions Cy, since the save only adds the signature.
- *Seen:* The comment is just "Two." and the signature, and Cy isn't told.

### Named gaps that could hurt a user, for the owner to decide

- **Two comments in one minute.** Bo answers Ann with `:Done. ~~~~`, and then Cy with the same in a
  second save. Cy is never told. It goes further than README.md's "the same words". Under
  `== Your edit ==` on two pages, Bo saves `{{ping|Ann}} I reverted your edit to Tea, please discuss
  it. ~~~~`, and then the same with Cy and Milk. Cy isn't told, the sections share an id, and a
  subscriber to Ann's gets the replies on Cy's.
- **Signing late takes in other people's lines.** Bo leaves `:I like it.` unsigned, and Mal puts
  `:I am a fraud.` above it. Bo adds ` ~~~~` to his own line. Both lines are now his, unflagged.
- **An earlier release's tildes get signed by people who didn't write the line.**
  - Whoever archives one from below `{{Talk header}}` to below `{{Archive}}` becomes its author.
  - So does whoever restores a page that was blanked before the upgrade, which README.md doesn't
    list.
  - Whoever fixes a typo in one becomes its author, and its ping is sent as theirs.
- **An earlier release's tildes stop new ones being signed.** One old `Support. ~~~~` that opens a
  section keeps those words from being signed at the top of any section, on any page.
- **Signing again can announce an old comment.** Bo signs three of his own nested comments again in
  one save. The third is announced as new.
- **A heading that's used again.** `== Edit request ==` is archived, and the save that cuts it opens
  an unrelated section with that heading. The old one's subscribers get the new discussion too.

## 7 January 2027, a second review, of 81a7d59

The code is the same as above, and I looked where that review didn't. I ran the built server, with
Di as a fifth member. These were fine:

- 72,000 random saves that join, break, move and restore lines, with odd characters and markup. No
  request failed. Only their statuses were checked.
- Mentioning, muting and signing as odd names (`Straße` beside `STRASSE`, `a@b.org`, `50%`), and
  saving and watching odd titles (`a//b`, `a%2Fb`, `a?b#c`).
- The administrators' list after 60 saves that reword a comment of 2 MB.
- An inbox behind 350,000 replies from muted members. It's right, though each read takes 0.6 s.
- Logging out and then restarting, an ADMIN_NAME that a member has, data behind a link, a second
  server on the same data, and data files cut short. It kept the data, or else refused to start.

### Bugs, worst first

Except in bug 2, Ann has saved page P as `== Milk ==` and `First or last? ~~~~`.

**1. An invisible character puts Mal's words into Bo's ordinary reply.** Cy mutes Mal. Mal adds the
first line, where `\ufeff` is U+FEFF, a byte order mark. Bo then adds the second.

    :\ufeff{{ping|Cy}} I am a fraud.
    :Last. ~~~~

- *Right:* Bo's comment is just "Last.", and Cy gets nothing (rules 3 and 12).
- *Seen:* It begins with Mal's line, and has the `author` Bo and no flag. Ann gets it as Bo's
  `reply`, and Cy as his `mention`. Nothing is listed. All is well without the mark, or if the page
  has an unsigned line further up.

**2. A subscription to an empty subsection goes to another discussion, or is lost.** Ann saves this,
and Cy subscribes to Tea's Votes, and Di to Coffee's:

    == Tea ==
    Ban tea? ~~~~
    === Votes ===
    == Coffee ==
    Serve more coffee? ~~~~
    === Votes ===

Ann moves Tea, with its Votes, to another page. Each Votes then gets a comment.

- *Right:* Cy gets the vote on tea, and Di the one on coffee (rules 4 and 9).
- *Seen:* Cy gets only the vote on coffee. Di gets nothing, and her `now_on` is empty, though nobody
  touched her section. Two cases that start with Tea alone go wrong too. If Coffee is added above
  it, Cy gets Coffee's votes instead of Tea's. If Tea is just moved, she gets none.

**3. Moving a discussion, and leaving a signed note, loses its subscribers.** Bo answers Ann, and Cy
subscribes to Milk. Di replaces both comments with `Moved to [[Q]]. ~~~~`, and then pastes them on Q
under `== Pouring ==`. Mal replies there.

- *Right:* Cy gets the reply (rules 2 and 4, and "A subscription follows its section").
- *Seen:* She doesn't, and her `now_on` is P alone. She does get it if the note is unsigned, if Di
  pastes first, or if the heading is kept.

**4. A copy on the same page takes the subscribers.** Cy subscribes to Milk, and Bo answers Ann. Mal
pastes the heading and Ann's comment again at the foot of P. Ann renames the original `Pouring`.
Di replies in the original, and Mal adds `:Buy eggs. ~~~~` to his copy.

- *Right:* Cy gets Di's reply, and not Mal's (rules 2 and 9).
- *Seen:* The two sections swap ids, so she gets Mal's and not Di's. Mal can also do it alone. He
  pastes a copy above the original as `== Notes ==`, and then renames that `Milk`.

**5. A reply that ends in a list goes to the wrong person, and loses its first line.** Cy adds
`:First. ~~~~`. Below that, Bo adds these in one save:

    :{{ping|Di}} Last, because:
    :* It cools.
    :** A lot.
    :* It scalds. ~~~~

- *Right:* It has all four lines, answers Ann and mentions Di, as it does without the third line. A
  comment "may also end in the last item of its own list".
- *Seen:* It begins at "It cools.", and Cy gets it as a `reply`. Ann and Di aren't told. The same
  happens with a list of one item.

**6. Someone else's unsigned vote sends the next ones to the wrong person.** Ann's save also has the
unsigned line `Votes:` at its end. Mal adds `* Neither.`, Bo adds `* Last. ~~~~`, and Cy adds
`* First. ~~~~`.

- *Right:* Bo and Cy both answer Ann. A comment is as deep as its signed line, and the list isn't
  Bo's own.
- *Seen:* Bo's has `depth` 0 and no parent. Ann gets neither, and Bo gets Cy's as a `reply`.

**7. Replying while restoring or moving a section takes in someone else's line.** Cy mutes Mal. Mal
adds the unsigned `:{{ping|Cy}} I am a fraud.`, and then blanks P. Bo restores it, and adds
`:Last. ~~~~` in the same save.

- *Right:* Bo's comment is just "Last.", and Cy gets nothing (rules 3, 11 and 12).
- *Seen:* Mal's line is Bo's, unflagged, and Cy gets it as his `mention`. It's the same if nobody
  blanks P, and Bo replies as he moves the section to Q.

**8. A reply between two paragraphs takes the first, and sends its ping again.** Bo adds
`:{{ping|Di}} Milk scalds.` and `:So pour it last. ~~~~`. Cy puts `:Nonsense. ~~~~` between them.

- *Right:* Cy's comment is just "Nonsense.", and Di is told once (rules 3 and 11).
- *Seen:* Bo's first paragraph is shown as Cy's words, unflagged, and Di gets it again as her
  `mention`.

**9. A Chinese comment that's corrected as it's archived is announced again.** Cy subscribes to Milk.
Bo adds this, and then pastes the section on an archive page, with 以为 for 认为 and 材料 for 资料:

    :我认为这个条目的来源不够可靠，应该删除第二段并且重新查找资料。 Bo 09:05, 6 January 2027 (UTC)

- *Right:* It isn't new (rule 1). Only two characters differ, so far over 60% of its words are the
  same. The same in English isn't announced.
- *Seen:* Cy gets it twice. If Di does the archiving, it's flagged `forged` instead of `altered`.

### Named gaps that could hurt a user, for the owner to decide

- **A vote can be turned around without a trace.** Bo signs `# ~~~~` under `=== Oppose ===`, and Mal
  moves it under `=== Support ===`. It's still Bo's, unflagged, and neither list has it, since moves
  within a page aren't listed.
- **Withdrawn words can be put back as a move.** Mal copies Bo's "I do support this plan." to a
  sandbox, and Bo corrects his to "I do not support". Mal removes that, and pastes the old one in a
  second save. It's Bo's, unflagged, and `/admin/edits` is empty. Only `/admin/moves` shows it.
- **Fixing one's own typo can make a comment a forgery.** Mal adds a corrected copy of Bo's
  "I agre with this." beside it, and takes it away again. Bo then makes the same correction. His
  comment is now `forged`, and answers to it no longer reach him.
- **Striking out one's own comment flags the next.** Bo wraps his whole line in `<s>…</s>`. Cy's
  comment below it, at the same depth, takes in that line and is `altered`, and Bo is listed as
  rewording it.
