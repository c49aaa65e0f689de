// Serves the published sets over TCP, to `GET CUTOFF` and `GET latest`, and the stations' records,
// to `RECORD STATION`.
import net
import time
import server/listener
import server/store
import ./record_csv
import ./schedule { Period }
import ./state { database, State }
import ./stations { Network }

const max_line_size = 256

// Enough to read the largest set or record and copy it into a reply.
const reply_memory = 8 << 20

pub const options: listener.Options = listener.Options {
  request_read_timeout: 30s,
  shutdown_timeout: 4s,
}

type Request = latest | at(Moment) | record(station: Text)

fn parse_request(line: [u8]) -> Request? {
  match (try line.utf8()).words().list() {
    ["GET", "latest"] => :latest
    ["GET", cutoff] => :at(try time.parse(cutoff))
    ["RECORD", station] => :record(station)
    else => none
  }
}

pub fn handle_connection(edit connection: listener.Connection, network: Network, period: Period) {
  loop {
    connection.mark_idle()  // A shutdown doesn't wait for a connection that is between requests.
    line = connection.read_line(max_line_size)

    // A bad line closes the connection, since the client may be speaking some other protocol.
    request = parse_request(line) else return connection.send("ERR malformed\n")
    connection.reserve_memory(reply_memory)
    now = Clock.now()
    reply = store.read_state(
      database.state(),
      state => reply_to(request, state, network, period, now),
    ) catch e {
      Log.line("can't read a set: {e}")
      "ERR down\n"
    }

    connection.send(reply)
  }
}

fn reply_to(request: Request, state: State, network: Network, period: Period, now: Moment) -> Text {
  cutoff = match request {
    :latest => state.latest_cutoff(now) else return "ERR no_set\n"
    :at(moment) => moment
    :record(station) => return reply_with_record(station, state, network, period, now)
  }

  set = state.set_at(cutoff) else return "ERR no_set\n"
  "OK {time.format(cutoff)} {set.csv.size}\n{set.csv}"
}

fn reply_with_record(
  name: Str,
  state: State,
  network: Network,
  period: Period,
  now: Moment,
) -> Text {
  station = network.stations.first_where(listed => listed.id == name) else return "ERR no_station\n"
  record = state.latest_cutoff(now).map(cutoff => state.record_of(station.id, cutoff, period))
  text = record_csv.write(record else [])
  "OK {station.id} {text.size}\n{text}"
}

pub fn send_goodbye(socket: net.Conn, reason: listener.EndReason) {
  match reason {
    :full => _ = Net.write(socket, "ERR busy\n")
    :too_long => _ = Net.write(socket, "ERR malformed\n")
    :draining | :idle | :stopped(_) | :closed | :aborted => {}
  }
}
