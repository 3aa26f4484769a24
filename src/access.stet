// Pages are everyone's. What decides a member's inbox is theirs alone, and can only be read through
// here.
import server/http
import server/private_rows { Private, Reader }
import server/saved_state { Tx }

pub check Viewer { reader: Reader }

pub fn viewer_for(caller: http.SignedIn<Text>) -> Viewer {
  claim result.reader.owner == caller.id

  Viewer { reader: private_rows.read_as(caller.id) }
}

// Who a change is for, which a handler can't set.
pub fn writer_for(tx: Tx) -> Viewer {
  claim result.reader.owner == tx.user_id

  Viewer { reader: private_rows.read_as(tx.user_id) }
}

pub fn Viewer.id(self) -> Str { @reader.owner }

// Opens a row that was found under the viewer's id.
pub fn Viewer.open<T: Copy>(self, stored: Private<T>) -> T {
  claim stored.owner == @reader.owner

  stored.read(@reader) else panic("a private row is kept under its owner's id")
}
