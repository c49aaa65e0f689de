// Collects weather stations' reports. README.md describes the protocol.
import cli
import io
import net
import serving
import system
import tasks
import server/config
import server/saved_state
import server/saved_state_disk
import ./collector
import ./publisher
import ./schedule { Interval, Schedule, Wait }
import ./state { database }
import ./stations { Network }

data Options is cli.Cli {
  stations: cli.File,       // a CSV file with the columns id, latitude, longitude, height and key
  udp: net.Address,         // where stations send their reports
  data: cli.File,           // the folder that holds the reports and the sets
  interval: Interval = 1h,  // the time between cutoffs
  wait: Wait = 10m,         // how long after a cutoff its set is frozen
}

fn read_network(file: cli.File) -> Network {
  stations.parse(io.read_text(file.path())) catch e {
    fail config.exit_error(2, "can't use the list of stations: {e}")
  }
}

fn serve(options: Options, network: Network) {
  _serving = serving.begin()
  socket = net.listen_udp(options.udp.host, options.udp.port)
  schedule = Schedule { interval: options.interval, wait: options.wait }

  // Missed sets come first, since new reports clear out the old ones that they're made from.
  publisher.publish_all_due(network, schedule)
  Console.line("ready")
  tasks.cancel_when(
    () => {
      _ = tasks.all(
        () => collector.run(socket, network, schedule),
        () => publisher.run(network, schedule),
      )
    },
    () => { _ = Signal.wait_for_term() },
  )
}

fn main() {
  system.private_file_modes()  // so that this machine's other users can't read what it saves
  options = cli.read<Options>("screening")
  network = read_network(options.stations)
  with saved_state.Store = saved_state_disk.open_in(database, options.data.path()) {
    database.upkeep().run(() => serve(options, network))
  }
}
