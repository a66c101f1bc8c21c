// The trail network as the cartographer entered it. Only this module edits it.
import server/store
import ./refusal { Refusal }
import ./values { Id, Kind }

// Every junction has one signpost.
pub data Junction {}

pub type Network { pub readonly junctions: store.Table<Id, Junction> = store.Table() }

pub Network is store.Tables

pub fn Network.new() -> Network { Network {} }

fn check_quota(kind: Kind, count: Size) {
  if count >= kind.quota { fail Refusal.over_quota(kind) }
}

// ## Junctions

pub fn Network.add_junction(edit self, id: Id) {
  if @junctions.has(id) { fail Refusal.exists(:junction, id) }
  check_quota(:junction, @junctions.size())
  @junctions.insert(id, Junction {})
}
