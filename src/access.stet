// Who may do what.
import server/http

// A higher role includes the lower ones. Someone who has only joined has role 0.
pub const officer_role = 2

pub type Officer = http.Staff<Text>
