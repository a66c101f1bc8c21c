// The commands that only read.
import ../describe
import ../network { Network }
import ../protocol { Query }
import ../reply { Reply }
import ../schedule { SetAside }
import ../state { State }
import ./approval

pub fn run(state: State, query: Query) -> Reply {
  network = state.network
  match query {
    :junctions => listing("junction", network.junctions.all().keys().map(id => "{id}"))
    :paths =>
      listing("path", network.paths.all().to_list().map(((id, path)) => describe.path(id, path)))
    :places => listing(
      "place",
      network.places.all().to_list().map(((id, place)) => describe.place(id, place)),
    )
    :steers => listing("steer", steer_lines(network))
    :route(from, place) => {
      walk = network.walk(from, place)
      reply.ok(describe.walk(network.place(place), walk[0]), walk.map(step => describe.step(step)))
    }
    :schedule => listing("plate", describe.all_plates(network.schedule().plates))
    :check => approval.check(network)
    :changes => approval.changes(state)
    :approved => approval.approved(state)
  }
}

fn steer_lines(network: Network) -> List<Text> {
  set_aside = Set.of(network.schedule().set_aside)
  network.steers.all().to_list().map((((place, post), path)) => {
    is_set_aside = set_aside.has(SetAside { post, name: network.place(place).name, path })
    "{place} at {post} by {path}{if is_set_aside { ", set aside" } else { "" }}"
  })
}

fn listing(noun: Str, take lines: List<Text>) -> Reply {
  reply.ok(lines.size.with_noun(noun), lines)
}
