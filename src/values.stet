// What the cartographer types. Each range is part of a type, so it's checked where the value is
// read, from a command or from the disk.

pub const max_id_size = 32
pub const max_name_size = 120
pub const max_length = 1_000_000
pub const max_height = 100_000
pub const max_room = 20
pub const max_added_names = 20_000
pub const max_steers = 20_000

// The short codes that things go by. Each kind has its own set, and its own type so that two ids
// can't be swapped in a call or a key. A post goes by its junction's id.
pub type JunctionId = distinct Text where is_id(Str(it))
pub type PathId = distinct Text where is_id(Str(it))
pub type PlaceId = distinct Text where is_id(Str(it))

fn is_id(text: Str) -> Bool {
  1 <= text.size <= max_id_size and text.bytes.all(c => c is 'a'..='z' | '0'..='9' | '-')
}

// Something in the network, as a command or a refusal names it.
pub type Item = junction(JunctionId) | path(PathId) | place(PlaceId)

pub fn Item.label(self) -> Text {
  match self {
    :junction(id) => "junction {id}"
    :path(id) => "path {id}"
    :place(id) => "place {id}"
  }
}

// A place's name, as it's written on a plate. Listings put a | between a plate's lines.
pub type Name = Text where is_name(it)

fn is_name(text: Str) -> Bool {
  1 <= text.size <= max_name_size
    and not text.char_list().any(c => c.is_unsafe_to_print() or c == '|')
}

// Both are in metres.
pub type Length = Int where 1 <= it <= max_length
pub type Height = Int where 0 <= it <= max_height

// How many destinations fit on an arm.
pub type Room = Int where 1 <= it <= max_room

// The quotas keep the largest schedule to a size that's worked out in seconds.
pub table Kind | quota: Int {
  junction     | 2_000
  path         | 5_000
  place        | 500
}
