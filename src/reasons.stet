// Says why a comment reached a member. It only goes by how things stood when the comment was saved.
import json { Json }
import ./access { Viewer }
import ./state { Comment, State }

pub type Reason = reply | mention | watch | subscription
pub Reason is Json

// `comment` has this id, and is someone else's and not forged.
pub fn why(state: State, viewer: Viewer, id: Str, comment: Comment) -> List<Reason> {
  Reason.all.filter(reason => match reason {
    :reply => comment.audience.answered == viewer.id()
    :mention => comment.audience.mentioned.has(viewer.id())
    :watch => comment.audience.watchers and viewer.had_on(state.watches, comment.page, id)
    :subscription =>
      comment.sections.any(section => viewer.had_on(state.subscriptions, section, id))
  })
}
