// These tests run the real main on a simulated network, disk and clock.
import time
import server/scenarios {
  move_clock, power_loss, set_disk_fault, start, udp_connect_to, write_bytes,
}

with scenarios

const noon = Moment.from_seconds(1_799_323_200)  // 2027-01-07T12:00:00Z

// Starts the server at noon.
fn with_server(scenario: fn()) {
  scenarios.run(
    main,
    autostart: false,
    settings: ["--udp", "127.0.0.1:8090", "--data", "data"],
    () => {
      move_clock(noon - Clock.now())
      start([])
      scenario()
    },
  )
}

// Sends a datagram, and returns the reply, which is empty if there wasn't one.
fn send_datagram(sender: Str, text: Str) -> Text {
  udp_connect_to(sender, 8090)
  write_bytes(sender, text, 5s).bytes().utf8_lossy().trim_end()
}

// Returns the reply's first two words.
fn send_report(station: Str, measured: Moment, values: Str) -> Text {
  reply = send_datagram(station, "OBS {station} {time.format(measured)} {values}")
  reply.words().list().first_items(2).join(" ")
}

test "an acknowledged report survives a power failure" {
  with_server(() => {
    expect send_datagram("a", "OBS a 2027-01-07T12:00:00Z -5 1000 3\n")
      == "OK saved a 2027-01-07T12:00:00.000Z"
    power_loss()
    start([])
    expect send_report("a", noon, "-5 1000 3") == "OK repeat"
    expect send_report("a", noon, "-6 1000 3") == "ERR conflict"
  })
}

test "a report that can't be saved isn't acknowledged" {
  with_server(() => {
    set_disk_fault(:full)
    expect send_report("a", noon, "-5 1000 3") == "ERR down"
    set_disk_fault(:ok)
    expect send_report("a", noon, "-5 1000 3") == "OK saved"
  })
}

test "a malformed report is refused, and other datagrams are ignored" {
  with_server(() => {
    expect send_report("a", noon, "cold 1000 3") == "ERR malformed"
    expect send_datagram("a", "ERR malformed") == ""
  })
}
