// Who may do what.
import server/http
import server/verbs

// A higher role includes the lower ones. Anyone can join, so an applicant is trusted with nothing:
// a rival with a few made-up divers could fill a hidden cell until it showed.
pub const applicant_role = 0
pub const diver_role = 1
pub const officer_role = 2

pub type Diver = verbs.HasRole<Text, diver_role>
pub type Officer = http.Staff<Text>
