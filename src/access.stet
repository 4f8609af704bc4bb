// Who may see what. Rows are opened only through these functions, and an editor sees only their
// own.
import server/http
import server/private_rows { Private, Reader }

// Who is asking. The field is private, so that handlers can't read a row themselves.
pub check Viewer { reader: Reader }

pub fn viewer_for(caller: http.SignedIn<Text>) -> Viewer {
  claim result.reader.owner == caller.id

  Viewer { reader: private_rows.read_as(caller.id) }
}

// The id of the editor whose rows the viewer works with. Every key begins with it.
pub fn Viewer.editor(self) -> Str { @reader.owner }

// Returns none if the row is someone else's.
pub fn open<T: Copy + Owned>(viewer: Viewer, stored: Private<T>) -> T? {
  claim if result is not none { stored.owner == viewer.reader.owner }

  stored.read(viewer.reader)
}
