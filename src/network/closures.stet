// Closes and reopens paths.
part of network

pub spec fn Network.is_closed(self, id: PathId) -> Bool { @paths.row(id)?.status == :closed }

// Some paths that close, or reopen, together.
pub data Closure { paths: List<PathId>, status: Status }

// Whether it names each path once, and each is there and has the other status.
pub spec fn Network.allows(self, closure: Closure) -> Bool {
  every at, id in closure.paths {
    @paths.row(id) is some(path)
      and path.status != closure.status
      and not closure.paths[..at].has(id)
  }
}

// Whether this is `was` with those paths given that status, and with nothing else changed.
pub spec fn Network.differs_by(self, was: Network, paths: [PathId], status: Status) -> Bool {
  identical(self, Network { ..was, paths: @paths }) and every id: PathId {
    if was.paths.row(id) is some(path) and paths.has(id) {
      @paths.row(id) == TrailPath { ..path, status }
    } else {
      @paths.row(id) == was.paths.row(id)
    }
  }
}

// If this fails, discard the network, since some of the paths may have changed.
pub fn Network.apply_closure(edit self, closure: Closure) {
  claim succeeds == (old self).allows(closure)
  claim if succeeds { @differs_by(old self, closure.paths, closure.status) }

  for done, id in closure.paths {
    invariant @differs_by(old self, closure.paths[..done], closure.status)

    path = @path(id)
    if path.status == closure.status { fail Refusal.same_status(id, path.status.name) }
    @paths.put(id, TrailPath { ..path, status: closure.status })
  }
}

// A copy of the network as the closure would leave it.
pub fn Network.after(self, closure: Closure) -> Network {
  var tried = copy self
  tried.apply_closure(closure)
  tried
}
