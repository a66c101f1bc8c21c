// Splits a path in two, to put a post partway along it.
part of network

// The part of a path up to a junction that's some metres along it, and the rest. Both keep its
// status, since only a trial may reopen any stretch of a closed path.
fn TrailPath.parts(self, metres: Length, junction: Id) -> (TrailPath, TrailPath) {
  require metres < @length, not @touches(junction)

  first = Climb { up: @climb.up * metres / @length, down: @climb.down * metres / @length }
  rest = Climb { up: @climb.up - first.up, down: @climb.down - first.down }
  (
    TrailPath { ..self, to: junction, length: metres, climb: first },
    TrailPath { ..self, from: junction, length: @length - metres, climb: rest },
  )
}
