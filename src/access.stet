// Pages are everyone's. What decides a member's inbox is theirs alone, and can only be read through
// here.
import server/http
import server/private_rows { Private, Reader }
import server/saved_state { Tx }
import ./state { Toggles }
import ./toggle { Toggle }

pub check Viewer { reader: Reader }

pub fn viewer_for(caller: http.SignedIn<Text>) -> Viewer {
  claim result.reader.owner == caller.id

  Viewer { reader: private_rows.read_as(caller.id) }
}

// Who a change is for, which a handler can't set.
pub fn writer_for(tx: Tx) -> Viewer {
  claim result.reader.owner == tx.user_id

  Viewer { reader: private_rows.read_as(tx.user_id) }
}

pub fn Viewer.id(self) -> Str { @reader.owner }

// Opens a row that was found under the viewer's id.
pub fn Viewer.open<T: Copy>(self, stored: Private<T>) -> T {
  claim stored.owner == @reader.owner

  stored.read(@reader) else panic("a private row is kept under its owner's id")
}

// Whether the viewer had this toggle on when the comment was saved.
pub fn Viewer.had_on(self, toggles: Toggles, target: Str, comment: Str) -> Bool {
  toggles.get((@id(), target)) is some(stored) and @open(stored).covers(comment)
}

// Edits one of the viewer's toggles, which has a row only while it has a span.
pub fn Viewer.change(self, edit toggles: Toggles, target: Str, make_edit: fn(edit Toggle)) {
  key: (Text, Text) = (@id(), target)
  var toggle = toggles.get(key).map(stored => @open(stored)) else Toggle {}
  make_edit(edit toggle)
  if toggle.spans.is_empty() {
    toggles.remove(key)
  } else {
    toggles.put(key, Private(@id(), toggle))
  }
}
