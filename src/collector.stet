// Takes the stations' reports over UDP. Each is acknowledged once it's on disk, so a station can
// send it again until it hears back.
import error
import net
import tasks
import time
import server/rules
import ./report { Report }
import ./schedule { Schedule }
import ./state { database, Refusal }
import ./stations { Network }

const max_datagram_size = 512

// No report is this short. A reply to less would be longer than its request, and could be used to
// flood a forged sender.
const min_datagram_size = 16

// Reports that wait for the disk at the same time share one sync.
const max_reports_in_progress = 4_096

data Datagram { sender: net.Peer, bytes: List<u8> }

// Runs until it's canceled, or the socket fails.
pub fn run(socket: net.Socket, network: Network, schedule: Schedule) {
  tasks.workers<Datagram>(
    max_tasks: max_reports_in_progress,
    limits: tasks.request_limits,
    () => next_datagram(socket),
    datagram => {
      if reply_to(datagram.bytes, network, schedule) is some(reply) {
        _ = Udp.reply(socket, datagram.sender, "{reply}\n")
      }
    },
  )
}

fn next_datagram(socket: net.Socket) -> tasks.Next<Datagram> {
  var bytes = List<u8>()
  match Udp.receive(socket, edit bytes, max_datagram_size) {
    :ok(_, sender) => :ok(Datagram { sender, bytes })
    :refused | :timed_out => :not_yet
    :closed | :canceled | :malformed => :done
  }
}

// Only a report gets a reply, since two servers that answered each other's errors would never stop.
fn reply_to(datagram: [u8], network: Network, schedule: Schedule) -> Text? {
  claim before save(saved, _) { report.read_signed returned saved }

  line = try datagram.utf8()
  if not line.starts_with("OBS ") or line.size < min_datagram_size { return none }
  signed = report.read_signed(line, network) catch reason { return "ERR {reason.name}" }
  save(signed, schedule)
}

fn save(report: Report, schedule: Schedule) -> Text {
  subject = "{report.station} {time.format(report.time)}"
  receipt = database.change(
    rules.no_caller(),
    (state, tx) => state.receive(report, schedule, tx.now),
  ) catch e {
    match e {
      Refusal(reason) => return "ERR {reason.name} {subject}"
      error.Error(failure) => {
        Log.line("can't save a report: {failure}")
        return "ERR down {subject}"
      }
    }
  }

  "OK {receipt.name} {subject}"
}
