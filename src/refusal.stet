import ./values { Item, JunctionId, Kind, Length, PathId, PlaceId }

// Why a command was refused. A refused command changes nothing.
pub type Refusal =
  | unknown_command
  | usage(form: Text)
  | bad_value(rule: Text)
  | missing(Item)
  | exists(Item)
  | over_quota(kind: Kind)
  | same_ends
  | nothing_left(path: PathId, length: Length)
  | name_taken(place: PlaceId)
  | in_use(Item)
  | still_closed(path: PathId)
  | still_steered(path: PathId, place: PlaceId, post: JunctionId)
  | already_there(place: PlaceId)
  | no_route(from: JunctionId, place: PlaceId)
  | not_visiting
  | already_added(place: PlaceId)
  | too_many_names
  | not_shown(place: PlaceId)
  | carried(place: PlaceId, sources: Text)
  | no_arm(path: PathId)
  | no_way_on(path: PathId, junction: JunctionId)
  | comes_back(junction: JunctionId)
  | past_the_place(place: PlaceId, junction: JunctionId)
  | steered_onto_closure(path: PathId)
  | would_be_set_aside(post: JunctionId, place: PlaceId)
  | too_many_steers
  | not_steered_here(place: PlaceId)
  | not_steered(place: PlaceId)
  | same_status(path: PathId, status: Text)
  | no_trial
  | stale_trial
  | interrupted

pub fn Refusal.message(self) -> Text {
  match self {
    :unknown_command => "unknown command; try help"
    :usage(form) => "usage: {form}"
    :bad_value(rule) => rule
    :missing(item) => "there is no {item.label()}"
    :exists(item) => "there is already a {item.label()}"
    :over_quota(kind) => "a network holds at most {kind.quota.with_noun(kind.name)}"
    :same_ends => "a path joins two different junctions"
    :nothing_left(path, length) =>
      "path {path} is {length} m long, and each part needs at least 1 m"
    :name_taken(place) => "place {place} already has that name"
    :in_use(item) => "{item.label()} is still at that junction"
    :still_closed(path) => "path {path} is closed; reopen it before you delete it"
    :still_steered(path, place, post) =>
      "path {path} has a steer for {place} at {post}; unsteer it first"
    :already_there(place) => "place {place} is at this junction"
    :no_route(from, place) => "no open route leads from {from} to {place}"
    :not_visiting => "visit a post first"
    :already_added(place) => "{place} was already added here"
    :too_many_names => "a network holds at most {values.max_added_names.with_noun("added name")}"
    :not_shown(place) => "{place} isn't on this post"
    :carried(place, sources) => "{place} is carried through this post; remove it at {sources}"
    :no_arm(path) => "path {path} doesn't end at this post"
    :no_way_on(path, junction) => "path {path} doesn't go on from {junction}"
    :comes_back(junction) => "the walk comes to {junction} twice"
    :past_the_place(place, junction) => "place {place} is at {junction}, so the walk can't go on"
    :steered_onto_closure(path) => "path {path} is closed, so its steer would be set aside"
    :would_be_set_aside(post, place) =>
      "the steer at {post} would be set aside; no open walk from there to {place} obeys every steer"
    :too_many_steers => "a network holds at most {values.max_steers.with_noun("steer")}"
    :not_steered_here(place) => "{place} has no steer at this post"
    :not_steered(place) => "{place} has no steers"
    :same_status(path, status) => "path {path} is already {status}"
    :no_trial => "there is no trial; use close or reopen first"
    :stale_trial => "the network has changed since the trial; try it again"
    :interrupted => "interrupted; try again later"
  }
}
