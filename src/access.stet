// Who may do what. Handlers look inside a log only through these functions.
import server/http
import server/private_rows { Private, Reader }
import server/saved_state { Tx }
import server/verbs
import ./logbook { Catch }

// A higher role includes the lower ones. Anyone can join, so an applicant is trusted with nothing:
// a rival with a few made-up divers could fill a hidden cell until it showed.
pub const applicant_role = 0
pub const diver_role = 1
pub const officer_role = 2

pub type Diver = verbs.HasRole<Text, diver_role>
pub type Officer = http.Staff<Text>

// Who is asking. Its role doesn't matter, since the officer can't read other people's logs either.
pub check Viewer { reader: Reader }

pub fn viewer_for(caller: http.SignedIn<Text>) -> Viewer {
  claim result.reader.owner == caller.id

  Viewer { reader: private_rows.read_as(caller.id) }
}

// Who a change is for, which a handler can't set.
pub fn writer_for(tx: Tx) -> Viewer {
  claim result.reader.owner == tx.user_id

  Viewer { reader: private_rows.read_as(tx.user_id) }
}

pub fn Viewer.id(self) -> Str { @reader.owner }

// The key of one of the viewer's own catches.
pub fn Viewer.key(self, id: Str) -> (Text, Text) { (@id(), id) }

// Returns none if it's someone else's.
pub fn read_catch(viewer: Viewer, stored: Private<Catch>) -> Catch? {
  claim (result is not none) == (stored.owner == viewer.reader.owner)

  stored.read(viewer.reader)
}
