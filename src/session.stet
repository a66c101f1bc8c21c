// Carries out one client's requests. An edit is answered only once it's on disk.
import server/rules
import ./edits
import ./protocol { Request }
import ./queries
import ./reply { Reply }
import ./state { database }

pub type Session { pub readonly has_quit: Bool = false }

pub fn Session.new() -> Session { Session {} }

pub fn Session.run(edit self, request: Request) -> Reply {
  match request {
    :change(command) =>
      database.change(rules.no_caller(), (state, _) => edits.run(edit state.network, command))
    :query(query) => queries.run(database.state(), query)
    :help => reply.ok("help", protocol.help())
    :quit => {
      @has_quit = true
      reply.ok("goodbye")
    }
  }
}
