# Talk Page Reply Finder

Volunteers on a wiki hold their discussions on plain text pages that anyone can edit. A comment is
just some indented lines that end in a name and a time, and editors save the whole page at once, so
nothing tells you when someone has answered you.

This HTTP service stores those pages, and compares each save with what it has seen before. It works
out which comments are truly new, and which have only been corrected, moved or archived. A new
comment goes to the inboxes of those whom it answers or mentions, and of those who follow its
section or page. A comment that's signed with someone else's name is flagged instead, and
administrators get a list of edits to other people's words.

[How sure it is](#how-sure-it-is) says which of that you can rely on, and [Limits](#limits) gives
the cases that it's known to get wrong.

## Running it

Build the server, and start it with a name and a password for its administrator:

    stet build
    ADMIN_NAME=Root ADMIN_PASSWORD='a long secret' tmp/main

It listens on 127.0.0.1:8080 and keeps its data in data/, unless HOST, PORT and DATA say otherwise.
To add another administrator, start it with another ADMIN_NAME. The first start upgrades an earlier
release's data, which that release then refuses, so take a backup if you may want to go back.

Now run this in a second terminal, which needs curl and Python. Ann asks a question and subscribes
to it, and Bo renames the section as he answers. Each of them signs by typing `~~~~`.

    url=127.0.0.1:8080
    pick() { python3 -c "import json, sys; print(json.load(sys.stdin)$1)"; }
    join() { curl -s $url/join --json '{"name": "'$1'", "password": "a long password"}' | pick '["token"]'; }
    ann="Authorization: Bearer $(join Ann)"
    bo="Authorization: Bearer $(join Bo)"

    curl -s -o /dev/null -X PUT $url/pages/Talk:Tea -H "$ann" --json '{"base_revision": 0, "text":
      "== Milk ==\nFirst or last? ~~~~"}'
    section=$(curl -s $url/pages/Talk:Tea | pick '["sections"][0]["id"]')
    curl -s -X PUT $url/subscriptions/$section -H "$ann"

    question=$(curl -s $url/pages/Talk:Tea | pick '["sections"][0]["comments"][0]["text"]')
    curl -s -o /dev/null -X PUT $url/pages/Talk:Tea -H "$bo" --json '{"base_revision": 1, "text":
      "== Pouring ==\n'"$question"'\n:Last. ~~~~"}'
    curl -s $url/inbox -H "$ann" | python3 -m json.tool

It prints Ann's inbox, which has Bo's answer once, under the section's new heading. Your ids and
times will differ.

    {
        "items": [
            {
                "id": "0664865391f2c9dbe126d30eced7d3b5",
                "author": "Bo",
                "flag": null,
                "signed_as": "Bo",
                "signed_at": "2027-01-08T03:12:00.000Z",
                "saved_by": "Bo",
                "text": "Last. [[User:Bo|Bo]] ([[User talk:Bo|talk]]) 03:12, 8 January 2027 (UTC)",
                "saved_at": "2027-01-08T03:12:30.733Z",
                "reply_to": "066486538c1e9a6acd35286652546b01",
                "is_reply_to_you": true,
                "why": [
                    "reply",
                    "subscription"
                ],
                "first_page": "Talk:Tea",
                "section": "066486538c1e989f1ff794f219575f44",
                "heading": "Pouring",
                "now_on": [
                    "Talk:Tea"
                ]
            }
        ],
        "next": null
    }

## Pages

A line such as `== Tea ==` starts a section, and more `=` signs make a subsection. Lines are
indented with `:`, `*` or `#`. A comment is one or more lines, and its last ends in a signature:

    Ann 09:00, 7 January 2027 (UTC)
    [[User:Ann|Ann]] ([[User talk:Ann|talk]]) 09:00, 7 January 2027 (UTC)

It answers the nearest comment above it in its section that's indented less. A new comment leaves
out any lines that someone else had saved on the page, as it stood just before, though whoever signs
late gets their own. NOTES.md has the rest of these rules, and Limits has the exceptions.

### Signing with four tildes

End a line with `~~~~`, and the save replaces that with your signature, in the second form above. It
has your name as you joined, and the server's time in UTC, which is the same throughout the save.
Limits count the signed text. The save's answer has `signed`, the number that were filled in. If it
isn't 0, read the page again before you edit it.

A comment that's signed this way is new, whatever else you've saved in that minute, on any page.
It's only an edit if it replaces a comment of yours that leaves the page in the same save, or is
like a forgery that has that signature.

Spaces, tabs or a carriage return may follow the tildes, and are kept. Tildes anywhere else in a
line are just text, and so is a run of three, or of five or more. Markup on other lines makes no
difference. Tildes that an earlier release stored stay as text, since nobody knows who typed them,
though Limits gives some ways in which they get signed.

### Who signed it

1. If the plain word before the time could be a member's name, that's the signer. A name has a
   letter or a digit outside any entity, and no `#`.
2. Otherwise, take the stretch just before the time that has only `[[links]]`, `<tags>`, entities
   such as `&nbsp;`, and characters that are neither letters nor digits. The signer is the target of
   its last `User:` link, or, if it has none, of its last `User talk:` link. Those two prefixes may
   be in any ASCII case, with `_` for the space. A label never counts. The name ends at a `#`,
   unless it begins with one.
3. If that stretch has no such link, or the name in it is empty or over 255 bytes, the line is read
   as if it had no decoration. That usually makes its last word the name, and so gets it flagged. A
   name that's empty or over 255 bytes leaves the line unsigned.

So these are Bo's:

    <b>[[User:Bo|Bo]]</b>&nbsp;<sup>[[User talk:Bo|talk]]</sup> 09:05, 7 January 2027 (UTC)
    As [[User:Ann|Ann]] says. [[User talk:Bo|Bo]] 09:05, 7 January 2027 (UTC)
    [[User talk:Bo#top|talk]] ★ 09:05, 7 January 2027 (UTC)

The rule can't suit every signature. Each of these is flagged when Bo saves it:

| Before the time | Why it isn't read as Bo |
|-|-|
| `[[User:Bo]] <br>` | `<br>` has letters, and so could be a member's name |
| `[[User:Bo]] <sup>(he)</sup>` | Letters outside a link or a tag end the stretch |
| `<b>Bo</b>`, `[[Special:Contributions/Bo]]`, `[[:en:User:Bo]]` | There's no `User:` or `User talk:` link |
| `[[User:Bo/Essay]]` | A subpage is part of the name |
| `Thanks, [[User:Ann]]. [[User talk:Bo]]` | The mention is in the stretch, and a `User:` link comes first |

Ending with a plain `Bo` always works. The time has to follow a space, and to end the line, so not
even a closing tag may come after it. Markup isn't rendered, so a signature can look like one
person's and name another, as `[[User:Mal|Bo]]` does. Go by a comment's `author`.

## Who is told

A truly new, unforged comment by someone else reaches a member once, and its `why` lists those of
these that brought it, in this order:

| `why` | It reaches |
|-|-|
| `reply` | The member whose comment it answers, unless that one is forged |
| `mention` | Each member whom its own words name |
| `watch` | Its page's watchers, if it has no comment above it in its own section or subsection |
| `subscription` | The subscribers to its section, and to those around that |

What a member saves while I have them muted reaches me only by `subscription`. All of this is
settled as the comment is saved. A watch stays with its title, and subscribes to nothing.

These mention Ann, in any ASCII case and with any spaces around her name:

    [[User:Ann]]   [[User:Ann#top|her]]   {{ping|Ann|Cy|label=both}}   {{reply to|Ann}}

A subpage, a `User talk:` link, a part of a ping that has `=`, and anything inside
`<nowiki>…</nowiki>` or `<!--…-->` name nobody. A mention that's added by an edit tells nobody.

A save's answer has `mentioned`, the members whom its new, unforged comments name, and
`unknown_names`, the other names. Both are in page order, without repeats or the saver. If together
they would have over 50 names, both are empty, nobody is mentioned, and `too_many_mentions` is true.

## Routes

| Route | Who | What it does |
|-|-|-|
| `POST /join`, `POST /login` | anyone | Takes `name` and `password`, and returns a bearer `token` |
| `POST /logout` | members | Ends the session |
| `GET /pages/TITLE` | anyone | The `text`, its `revision`, and its `sections` with their `comments`. Send a slash in a title as %2F |
| `PUT /pages/TITLE` | members | Saves `text` over `base_revision`, which is 0 for a new page, or gets 409 if that isn't the latest. Returns the `revision`, `signed`, `new_comments`, `forged_comments`, `mentioned`, `unknown_names` and `too_many_mentions` |
| `PUT`, `DELETE /subscriptions/SECTION` | members | Subscribes to a section by its id, or unsubscribes |
| `GET /subscriptions` | members | Each section's present `heading`, and the pages that it's `now_on` |
| `PUT`, `DELETE /watches/TITLE` | members | Starts or stops watching a page, which needn't exist yet |
| `GET /watches` | members | Each watched `title` |
| `PUT`, `DELETE /mutes/NAME` | members | Mutes or unmutes a member. An unknown name gets 404, and one's own 400 |
| `GET /mutes` | members | Each muted member's `name` |
| `GET /inbox` | members | New comments, newest first, with `why`, `reply_to` and `is_reply_to_you` |
| `POST /inbox/clear` | members | Drops the comment whose id is `through`, and all earlier ones |
| `GET /admin/edits` | administrators | Who `reworded`, `removed` or `forged` whose comment, with the words `before` and `after` |
| `GET /admin/moves` | administrators | Who `moved` someone's comment off a page, or `pasted` it onto one |
| `GET /healthz` | anyone | Whether it's up |

A list comes in parts, each with its `items` and a `next` that's null on the last. Pass `next` as
`?from=` for more. A part has up to 50 items, unless you pass a `?limit=` from 1 to 200.

A comment has an `author` only if that person both signed it and saved its words. Otherwise its
`flag` is `forged` (it was first saved by someone other than its signer) or `altered` (someone else
has changed it), and `saved_by` says who saved those words. On a page, `parent` is the comment that
it stands under now, and `reply_to` is the one that it answered when it was first saved, on its
`first_page`.

## Limits

The service has to work out from text alone what each editor did, and in these cases it's known to
get that wrong, or can't know. NOTES.md gives the limits on sizes.

**Whose words a comment has**
- If you reply in the very save that restores or moves a section, any unsigned lines that come with
  it just above your reply become your words, and their mentions are sent as yours. Reply in a
  second save.
- A comment that replaces someone else's loses a leading line that both have, such as
  `{{ping|Cy}}`, and any lines above that.
- Whoever signs late gets only the lines that they're known to have saved on that page. That leaves
  out an earlier release's, and those that came with a discussion that was moved or restored.
  Signing late with `--~~~~` gets only the last line, so mentions above it tell nobody.
- Removing a comment, even your own, can leave an unsigned line or a banner just above the next one.
  That comment then takes in the line and is flagged `altered`, and you're listed as rewording it.
  Striking out your whole signed line with `<s>…</s>` does the same.

**Who is answered**
- A reply that ends in its own list is misread if the list has just one item, or has a nested item
  just above its last. It loses its opening line and that line's mentions, and may go to the wrong
  person.
- Below an unsigned line such as `Votes:` and someone's unsigned `* vote`, the next signed vote
  answers nobody, and the votes after it answer that one.

**Whether a comment is new**
- The same words under the same typed or pasted signature, in a later save, are a copy. So a notice
  that's posted to five pages in one minute is announced from each only if it's signed with tildes.
- If you sign three of your own nested comments again in one save, the third is announced again.
- In a language without spaces, such as Chinese, a comment that's corrected in two places as it's
  archived may be announced again, or flagged `forged` if someone else archives it.

**Identical comments**
- Nothing may show which of two identical comments was moved: no reply, parent or heading, and no
  earlier cut. A paste is then taken for the oldest that's on a page, and of those on one page, a
  cut is taken for the last. If that's wrong, the moved section gets the other's id and subscribers,
  and its own subscribers hear no more. It still isn't announced, or listed as a removal. Cutting
  before you paste avoids this, unless they're on one page.
- Of one member's identical replies to the same comment, correcting the first swaps their ids.
  Identical replies may also be confused when one is moved as its parent is corrected.

**Subscriptions**
- Some histories don't show which section is the copy, as when one editor pastes it and another cuts
  it. Whichever first loses all the comments that it came with is then split off as a new section,
  even if that's the honest one.
- Cutting a section makes one's own earlier copy of it the original, even an old one in a sandbox.
- A copy on the same page takes the subscribers if it's left with the old heading while the original
  is renamed. Anyone can also bring that about by pasting a copy above the original, and then giving
  it the same heading.
- A subsection that has all of its section's comments looks like that whole section if it's pasted
  first, under a new heading and at that section's level. It then takes that section's subscribers,
  and not its own. Cutting first avoids this.
- A subscription to an empty subsection, such as `=== Votes ===`, doesn't follow it to another page.
  It can also pass to another empty one with that heading, when a section is added or moved.
- If the save that archives a section opens an unrelated one with the same heading, the old one's
  subscribers get the new discussion too.

**Forgeries and names**
- An imported page's comments are all flagged, since whoever first saves it didn't write them. That
  goes for administrators too.
- Names that look alike, such as `Bo` and the Cyrillic `Во`, may both join, and each is the `author`
  of their own comments.
- Nobody can sign for someone else at a time over five minutes ahead of the server's clock (422).
  Within those five minutes, keeping a forgery flagged comes before announcing a reply. If Mal signs
  "Support." as Bo at 09:05, and Bo then writes "I support." with that very time, Bo's is flagged
  too, and he has to sign it again with a new time.
- If someone puts a corrected copy beside your comment and takes it away again, making that same
  correction yourself gets your comment flagged `forged`. Answers to it then don't reach you.
- Thousands of long forgeries under your signature can get a large save with that signature refused
  (422), such as one of 100 long comments. Saves under it can then take 5 seconds, and hold up other
  writes. The forger's refused saves cost no quota.

**What administrators don't see**
- Moves within a page aren't listed, so a vote can be moved from "Oppose" to "Support" without a
  trace, and is still its author's.
- Someone who kept a copy of words that you've since corrected can remove your comment, and then
  paste the old words back. They're shown as yours, unflagged, and only `/admin/moves` lists it.

**Tildes that an earlier release stored**
- Such a line is known by its words and by what it stands below (NOTES.md). Whoever rewords it, even
  to fix a typo, signs it, and its mentions are sent as theirs. So does whoever pastes it on another
  page below a different line, such as an archive's banner, or restores it to a page that was
  blanked before the upgrade.
- The very same words aren't signed if they're typed in a spot where anyone has ever put the old
  line. So one old `Support. ~~~~` that opens a section keeps those words from being signed at the
  top of any section. `signed` shows that, and other words or a signature by hand still work.

## How sure it is

A promise that's *proved* holds for every input, and `stet prove` checks that. One that's *only
tested* has held in the cases that `stet test --scripts` tries, many of which are drawn at random.

The proofs start from a page that has already been split into comments, and they trust the store. So
three things are only tested throughout: which lines belong to a comment, whose name is in its
signature, and whether two texts are the same or alike. The proofs about what gets stored don't
cover what an earlier release saved. The cases under Limits show where the proofs stop.

### What's proved

- **Your save never overwrites one that you haven't seen.** A valid save over any revision but the
  latest gets 409, and changes nothing. One that succeeds becomes the next revision, and changes no
  other page. A page is never deleted.
- **A page is stored as you sent it,** except where exactly four tildes end a line, and has at most
  2 MiB. All the tildes that a save replaces get the same text. That they're replaced, and by your
  signature, is only tested.
- **An unchanged comment is never announced again.** A text that the service has seen on any page is
  never taken for a new comment, unless this save signed it with tildes. Finding which comments
  those are is only tested. So is recognizing one that's been edited, and that can fail.
- **A forgery is flagged.** A comment is flagged as forged exactly when its first saver isn't the
  person that it was signed as, and a flagged comment has no `author`. Which comment an edited text
  belongs to is only tested, so an honest correction can be taken for a forgery.
- **Editing a forgery doesn't clear its flag,** on any page, while it keeps its signature and its
  words are like some that it has had. There are two exceptions. Words that are also like a real
  comment with that signature may count as an edit of that one. And a copy that was saved after its
  signature reached the storage limit (NOTES.md) doesn't count as words that it has had.
- **An `author` really saved the words shown.** That doesn't prove that they wrote them all, or
  still stand by them. Keeping other people's lines out is only tested, and so is choosing which
  version to show, and both can fail. When words are credited to someone who saved them earlier,
  it's checked on every save that they're the same words, but finding that person is only tested.
- **Your inbox has no forgeries, and none of your own comments.** No one response lists a comment
  twice, and an answer to a forgery in your name is never marked `is_reply_to_you`.
- **A member whom you've muted reaches you only by a subscription,** and `why` says just that.
  Working out whether you had muted and subscribed when the comment was saved is only tested.
- **Only you can change your subscriptions, watches and mutes, or clear your inbox.**
- **Administrators get an entry when someone else changes or removes your comment,** and for each
  forgery. It names who made the save, and is never deleted. This doesn't cover unsigned text or a
  move within a page. Nor does it cover pasting a comment just as it was last saved, as it stands on
  some page, or as it was once cut from one. That the lists show every entry is only tested, and an
  entry can blame an editor for more than they did.
- **A removal is entered as a move only if another page has the comment,** or has an identical one
  that the same editor pasted there. Only that editor's save can turn it into a move later, and
  nothing else in an entry ever changes. That this later save really pasted it, that a moved comment
  kept like words, and that a paste accounts for just one removal, are only tested.

### What's only tested

- **Each new comment reaches the right people, once, with the right `why`.** No proof says that
  anything arrives. You can rely on it for ordinary replies, mentions and topics, as pages are
  corrected, archived and restored. Some lists and votes go to the wrong person.
- **Your subscription stays with its discussion** when that's renamed, moved or copied. Empty
  subsections, copies on the same page, reused headings and identical comments can mislead it.
- **Your new comment has only your own lines,** unless you reply as you restore or move a section.
- **Nobody else can see your inbox, or tell what you subscribe to, watch or mute,** not even an
  administrator.
- **A save that was acknowledged outlasts a crash,** and saves at the same time don't harm each
  other.
- **Your save is refused only for the reasons given here and in NOTES.md.** What others plant under
  your signature doesn't get an ordinary reply refused, but can get a large save refused.
- **An earlier release's comments keep their flags, and aren't announced again.**
- **The largest pages take about half a second to save,** and other writes wait for that. Editing
  hundreds of comments that share a signature, or saving under one that's been heavily forged, takes
  longer.

The size limits and quotas in NOTES.md are checked on every request. That the quota counts what a
save really stores is only tested.
