# Reviews

## 7 January 2027, of 91c992f

I ran the built server with the members Ann, Bo, Cy and Mal, and some cases on data that de5047b had
saved. Rule numbers are those of NOTES.md. These were fine:

- Odd names (`A<b`, `{{ping`, `x~~~~`, `<nowiki>`, 64 bytes) and markup before the tildes.
- Pages at and just over the limits. Nine shapes of 2 MiB page were each saved, answered, edited and
  archived in under half a second a save. Editing 500 comments of one signature took up to 1.5 s.
- Three savers at once, with a kill and a restart. All 180 acknowledged replies arrived, once each.
- Strangers and ordinary members on others' routes, a repeated request, and bad paging values.
- Ordinary replies and archiving around an earlier release's tildes.

### Bugs, worst first

**1. Someone else's unsigned line is presented as Bo's words.** Cy mutes Mal. Ann saves the first
two lines, Mal adds the third, and Bo adds the fourth:

    == Meetup ==
    Who is coming? Sign below. ~~~~
    # {{ping|Cy}} You are a liar and I quit.
    # ~~~~

- *Right:* Bo's comment has none of Mal's line, and Cy gets nothing (rules 3 and 12). Bo added an
  item of his own, and didn't sign a line that was there.
- *Seen:* The comment begins with Mal's line, and has the `author` Bo and no flag. Ann gets it as
  Bo's `reply`, and Cy as his `mention`. The administrators' list is empty.

**2. Archiving a section gives its replies to another section's subscribers.** Ann saves the first
four lines at once, and Bo adds the fifth:

    == Tea ==
    Please review. ~~~~
    == Coffee ==
    Please review. ~~~~
    :Too bitter. ~~~~

Cy subscribes to Coffee, and Mal to Tea. Ann moves Coffee to an archive page under the heading
`Coffee (closed)`, pasting first or cutting first. Bo adds another reply there.

- *Right:* Cy gets the reply and Mal doesn't (rules 2, 4 and 9). Bo's first reply went with the
  section, and was never in Tea.
- *Seen:* Cy gets nothing, and her subscription's `now_on` is empty. Mal gets the reply, and Tea is
  said to be on both pages. They're also mixed up if one save removes Tea and renames Coffee. With
  different opening words, all is well.

**3. A new reply is never announced.** Bo's `:I agre with this. ~~~~`, under Ann's comment, was
saved over ten minutes ago. He corrects it and signs it again, as `:I agree with this. ~~~~`. In a
second save in that minute, he answers Cy in another section of the page with
`:I disagree with this. ~~~~`.

- *Right:* The answer is new, and reaches Cy and that section's subscribers (rules 4 and 14). It has
  other words and another parent, and the corrected comment still stands.
- *Seen:* `signed` is 1, `new_comments` is empty, and nobody is told. The two comments share an id.
  If his first save is a new comment instead of a correction, the answer is announced.

**4. Removing one's own comment marks the next one as altered.** Ann, Mal, Bo and Cy each save a
line, in that order. Then Bo removes his own, and changes nothing else.

    First or last? ~~~~
    :Who cares?
    :Last. ~~~~
    :First. ~~~~

- *Right:* Cy's comment stays hers, and nothing is listed. No line was changed or added above it,
  and an author's changes to their own comments aren't listed.
- *Seen:* Cy's comment has no `author`, is flagged `altered`, and begins with "Who cares?". The
  administrators are told that Bo `reworded` it. The same happens to the second comment under a
  `{{Notice|…}}` banner when the first is archived.

**5. Planted forgeries get a large save refused, and hold up other writes.** Mal saves about 10,000
forgeries under Bo's signature for a minute that's two minutes ahead. Each has 290 random words, or
1.6 KB. (Three saves of 500 go through, and then saves of 60.) Bo saves 100 comments of that size,
signed with that minute.

- *Right:* Bo's save succeeds (rule 10), in well under a second. With nothing planted, 500 such
  comments take 0.03 s.
- *Seen:* It gets 422 `over_cpu` after 5 s. With about 3,000 planted, one comment takes 0.1 s, 100
  take 2.4 s, and 500 are refused. Mal's own saves take 3 to 5 s each, where README.md gives half a
  second for the largest, and says that other writes wait. Those that are refused cost him no quota.

**6. Signing late with `--~~~~` drops all but the last line.** Bo saves `:{{ping|Cy}} One.` and
`:Two.` as two unsigned lines. In his next save he adds ` --~~~~` to the second.

- *Right:* The comment has both lines, and mentions Cy, since the save only adds the signature.
- *Seen:* The comment is just "Two." and the signature, and Cy isn't told.

### Named gaps that could hurt a user, for the owner to decide

- **Two comments in one minute.** Bo answers Ann with `:Done. ~~~~`, and then Cy with the same in a
  second save. Cy is never told. It goes further than README.md's "the same words". Under
  `== Your edit ==` on two pages, Bo saves `{{ping|Ann}} I reverted your edit to Tea, please discuss
  it. ~~~~`, and then the same with Cy and Milk. Cy isn't told, the sections share an id, and a
  subscriber to Ann's gets the replies on Cy's.
- **Signing late takes in other people's lines.** Bo leaves `:I like it.` unsigned, and Mal puts
  `:I am a fraud.` above it. Bo adds ` ~~~~` to his own line. Both lines are now his, unflagged.
- **An earlier release's tildes get signed by people who didn't write the line.**
  - Whoever archives one from below `{{Talk header}}` to below `{{Archive}}` becomes its author.
  - So does whoever restores a page that was blanked before the upgrade, which README.md doesn't
    list.
  - Whoever fixes a typo in one becomes its author, and its ping is sent as theirs.
- **An earlier release's tildes stop new ones being signed.** One old `Support. ~~~~` that opens a
  section keeps those words from being signed at the top of any section, on any page.
- **Signing again can announce an old comment.** Bo signs three of his own nested comments again in
  one save. The third is announced as new.
- **A heading that's used again.** `== Edit request ==` is archived, and the save that cuts it opens
  an unrelated section with that heading. The old one's subscribers get the new discussion too.
