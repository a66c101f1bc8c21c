// The replies that several scenes expect. They're written out here, apart from the server's code.

pub const unknown_command = "ERR unknown command; try help"
pub const not_utf8 = "ERR a command is UTF-8 text"
pub const bad_id = "ERR an id is 1 to 32 of a-z, 0-9 and -"
pub const bad_name = "ERR a name is 1 to 120 bytes of printable text, without |"
pub const not_visiting = "ERR visit a post first"
pub const no_trial = "ERR there is no trial; use close or reopen first"
pub const stale_trial = "ERR the network has changed since the trial; try it again"
pub const not_saved = "ERR not saved; try again later"
pub const one_overfull_arm = "ERR can't be approved with 1 overfull arm"
pub const no_changes = "OK 0 plates changed since the last approval"

pub const unapproved_note =
  "  note: this compares with wording that isn't approved yet; see changes"

pub fn name_taken(place: Str) -> Text { "ERR place {place} already has that name" }

pub fn still_closed(path: Str) -> Text {
  "ERR path {path} is closed; reopen it before you delete it"
}
