// Says why a comment reached a member. It only goes by how things stood when the comment was saved.
import json { Json }
import ./access { Viewer }
import ./state { Comment, State }

pub type Reason = reply | mention | watch | subscription
pub Reason is Json

// `comment` has this id, and is someone else's and not forged.
pub fn why(state: State, viewer: Viewer, id: Str, comment: Comment) -> List<Reason> {
  is_heard = not is_muted(state, viewer, id, comment)
  Reason.all.filter(reason => match reason {
    :reply => is_heard and comment.audience.answered == viewer.id()
    :mention => is_heard and is_mentioned(state, viewer, id, comment)
    :watch =>
      is_heard and comment.audience.watchers and viewer.had_on(state.watches, comment.page, id)
    :subscription =>
      comment.sections.any(section => viewer.had_on(state.subscriptions, section, id))
  })
}

fn is_mentioned(state: State, viewer: Viewer, id: Str, comment: Comment) -> Bool {
  earlier = state.mentions.all().under(viewer.id()).before((viewer.id(), id))
  [mention] = earlier.reversed().limit(1).values() else return false
  id <= mention.through and comment.audience.mentioned.has(mention.number)
}

pub fn is_muted(state: State, viewer: Viewer, id: Str, comment: Comment) -> Bool {
  viewer.had_on(state.mutes, comment.saver.name, id)
}
