// Who may do what. Anyone may read, and a higher role includes the lower ones.
import server/http
import server/verbs

pub const volunteer = 1
pub const maintainer = 2

// The account that the operator names in the settings. Only it can demote a maintainer.
pub const owner = 3

pub type Volunteer = verbs.HasRole<Text, volunteer>
pub type Maintainer = http.Staff<Text>
