// The commands that edit the network. Each runs on a draft, which is discarded if it's refused.
import ./network { Network }
import ./protocol { Edit }
import ./reply { Reply }

pub fn run(edit network: Network, command: Edit) -> Reply {
  match command {
    :add_junction(id) => {
      network.add_junction(id)
      reply.ok("junction {id}")
    }
  }
}
