// The sample's jobs and people. A plain name is always an id.
import ../rules/basics { JobId, PersonId }

pub const harbor = JobId(1)
pub const night_market = JobId(2)
pub const field_notes = JobId(3)
pub const redwing = JobId(4)
pub const blue_door = JobId(5)

pub const ana = PersonId(1)
pub const priya = PersonId(3)
pub const marco = PersonId(4)
pub const tess = PersonId(5)
pub const rosa = PersonId(7)
pub const noor = PersonId(8)

// The entry that `open_with_double` adds.
pub const double = PersonId(9)

// A shoot, as Add hold lists it.
pub const harbor_option = "Harbor Lights, Mar 3–5"
pub const field_option = "Field Notes, Mar 11–13"

// A person, as a merge lists the entries to keep.
pub const ana_option = "Ana Okafor · Cinematographer · 555-0101"
pub const priya_option = "Priya Raman · First AD · 555-0122"
pub const tess_option = "Tess Lindqvist · Gaffer · 555-0145"
pub const noor_option = "Noor Haddad · Drone pilot · 555-0179"

// How a message brings up a shoot.
pub const harbor_news = "Here's the latest on Harbor Lights."
pub const field_news = "Here's the latest on Field Notes."
