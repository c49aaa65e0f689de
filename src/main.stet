// Collects weather stations' reports. README.md describes the protocol.
import cli
import net
import serving
import system
import tasks
import server/saved_state
import ./collector
import ./state { database }

data Options is cli.Cli {
  udp: net.Address,  // where stations send their reports
  data: cli.File,    // the folder that holds the reports
}

fn serve(options: Options) {
  _serving = serving.begin()
  socket = net.listen_udp(options.udp.host, options.udp.port)
  Console.line("ready")
  tasks.cancel_when(() => collector.run(socket), () => { _ = Signal.wait_for_term() })
}

fn main() {
  system.private_file_modes()  // so that this machine's other users can't read what it saves
  options = cli.read<Options>("screening")
  with saved_state.Store = database.open_in(options.data.path(), saved_state.Options {}) {
    database.upkeep().run(() => serve(options))
  }
}
