# Notes

## Open questions

- **Does a reply reach someone who hasn't subscribed?** The spec says that subscribers get replies,
  so for now nobody else does, not even the author of the comment that's answered. A subscriber
  gets every new comment in the section, and is told which of them answer their own.
- **The same words under the same signature, in two saves.** If Ann saves "Done." twice within one
  minute, the second can't be told from the first half of a move. The spec says that a move is
  never announced, so it counts as a copy. Within one save, each "Done." is a comment of its own.
- **Bringing in an existing page.** Whoever first saves it didn't write its comments, so they're
  all flagged. The spec has no exception for administrators, and so there's none here.

## What must always hold

1. Moving, archiving or restoring a comment never announces it as new.
2. My subscription survives the renaming of its section.
3. Nobody can put words in my mouth. A comment that someone else signs with my name is flagged, and
   is never presented as my reply.
4. While I'm subscribed, each truly new comment by someone else reaches my inbox, exactly once.
5. If someone changes or removes my words, the administrators can see who did it and what I wrote.
6. A save never wipes out another that its editor hasn't seen, and one that was acknowledged is
   never lost.
7. Only I can see or change my subscriptions and my inbox.
