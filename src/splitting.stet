// Splits a path in two, to put a post partway along it.
part of network

// A new junction, some metres along a path, and the new path that's to go on from there.
pub data Split { path: Id, metres: Length, junction: Id, new_path: Id }

// If this fails, discard the network, since part of the split may have been made.
pub fn Network.split_path(edit self, split: Split) {
  whole = @path(split.path)
  if split.metres >= whole.length { fail Refusal.nothing_left(split.path, whole.length) }
  @add_junction(split.junction)

  (first, rest) = whole.parts(split.metres, split.junction)
  @add_path(split.new_path, rest)
  @paths.put(split.path, first)
  @pass_room(whole.to, from: split.path, to: split.new_path)
  @pass_steers(whole.to, from: split.path, to: split.new_path)
}

// The part of a path up to a junction that's some metres along it, and the rest. Both keep its
// status, since only a trial may reopen any stretch of a closed path.
fn TrailPath.parts(self, metres: Length, junction: Id) -> (TrailPath, TrailPath) {
  require metres < @length, not @touches(junction)

  first = Climb { up: @climb.up * metres / @length, down: @climb.down * metres / @length }
  rest = Climb { up: @climb.up - first.up, down: @climb.down - first.down }
  (
    TrailPath { ..self, to: junction, length: metres, climb: first },
    TrailPath { ..self, from: junction, length: @length - metres, climb: rest },
  )
}

// Moves a post's own room for one path, if it has one, to another.
fn Network.pass_room(edit self, post: Id, from: Id, to: Id) {
  room = @rooms.get((from, post)) else return
  @rooms.remove((from, post))
  @rooms.put((to, post), room)
}

// Moves a post's steers by one path to another, even those that are set aside.
fn Network.pass_steers(edit self, post: Id, from: Id, to: Id) {
  all_steers = @steers.all().to_map()
  for key, path in all_steers {
    if key.1 == post and path == from { @steers.put(key, to) }
  }
}
