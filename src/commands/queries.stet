// The commands that only read.
import ../describe
import ../protocol { Query }
import ../reply { Reply }
import ../state { State }
import ./approval

pub fn run(state: State, query: Query) -> Reply {
  network = state.network
  match query {
    :junctions => listing("junction", network.junctions.all().keys().map(id => "{id}"))
    :paths =>
      listing("path", network.paths.all().to_list().map(((id, path)) => describe.path(id, path)))
    :places => listing(
      "place",
      network.places.all().to_list().map(((id, place)) => describe.place(id, place)),
    )
    :steers => listing("steer", network.all_steers().map(steer => describe.steer(steer)))
    :route(from, place) => {
      walk = network.walk(from, place)
      reply.ok(describe.walk(network.place(place), walk[0]), walk.map(step => describe.step(step)))
    }
    :schedule => listing("plate", describe.all_plates(network.schedule().plates))
    :check => approval.check(network)
    :changes => approval.changes(state)
    :approved => approval.approved(state)
  }
}

fn listing(noun: Str, take lines: List<Text>) -> Reply {
  reply.ok(lines.size.with_noun(noun), lines)
}
