// Collects weather stations' reports over UDP, screens them at each cutoff, and serves the frozen
// sets and the sensors' records over TCP. README.md describes both protocols.
import cli
import io
import net
import system
import tasks
import server/config
import server/listener
import server/saved_state
import server/saved_state_disk
import ./collector
import ./modelers
import ./publisher
import ./schedule { default_period, Interval, Period, Schedule, Wait }
import ./state { database }
import ./stations { Network }

// No report reaches the store by any way but the one that checks its signature.
claim never uses state.State.receive except [collector.reply_to]

data Options is cli.Cli {
  // a CSV file with the columns id, latitude, longitude, height and key, and optionally exempt
  stations: cli.File,
  udp: net.Address,                 // where stations send their reports
  tcp: net.Address,                 // where modelers fetch the sets
  data: cli.File,                   // the folder that holds the reports and the sets
  interval: Interval = 1h,          // the time between cutoffs
  wait: Wait = 10m,                 // how long after a cutoff its set is frozen
  record: Period = default_period,  // how far back a set looks at each sensor's tests
}

fn read_network(file: cli.File) -> Network {
  stations.parse(io.read_text(file.path())) catch e {
    fail config.exit_error(2, "can't use the list of stations: {e}")
  }
}

fn serve(options: Options, network: Network) {
  schedule = Schedule { interval: options.interval, wait: options.wait, period: options.record }
  socket = net.listen_udp(options.udp.host, options.udp.port)
  has_listened = listener.serve(
    options.tcp.host,
    options.tcp.port,
    modelers.options,
    port => Console.line("listening on {options.tcp.line_with_port(port)}"),
    connection => modelers.handle_connection(edit connection, network, schedule.period),
    modelers.send_goodbye,
    background: () => {
      // Missed sets come first, so that they're made from the reports that had been saved.
      publisher.publish_all_due(network, schedule)
      _ = tasks.all(
        () => collect(socket, network, schedule),
        () => publisher.run(network, schedule),
      )
    },
  )
  if not has_listened { tasks.quit(1) }
}

// A server that couldn't hear its stations would go on freezing empty sets, so it stops instead.
fn collect(socket: net.Socket, network: Network, schedule: Schedule) {
  collector.run(socket, network, schedule)
  if not tasks.is_canceled() {
    Log.line("the UDP socket failed")
    tasks.quit(1)
  }
}

// The exit code is 2 for a bad setting, 3 if the data is in use, 4 if it's damaged, and 1 for any
// other failure.
fn main() {
  system.private_file_modes()  // so that this machine's other users can't read what it saves
  options = cli.read<Options>("screening")
  network = read_network(options.stations)
  with saved_state.Store = saved_state_disk.open_in(database, options.data.path()) {
    database.upkeep().run(() => serve(options, network))
  }
}
