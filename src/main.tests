// These tests run the real main on a simulated network, disk and clock.
import codec
import sha256
import time
import server/scenarios {
  move_clock, power_loss, set_disk_fault, start, udp_connect_to, write_bytes,
}

with scenarios

const noon = Moment.from_seconds(1_799_323_200)  // 2027-01-07T12:00:00Z

fn key_of(station: Str) -> Text { "key-of-{station}-0123456789" }

// Five stations within 25 km of one another, and one that's far from them all.
fn station_list() -> Text {
  var text = "id,latitude,longitude,height,key\n"
  for i, id in ["a", "b", "c", "d", "e"] { text.add("{id},62.{i * 5 + 10},25,0,{key_of(id)}\n") }
  text + "far,69.7,27,0,{key_of("far")}\n"
}

const arguments: List<Text> = [
  "--stations", "stations.csv", "--udp", "127.0.0.1:8090", "--data", "data",
]

// Starts the server at noon.
fn with_server(scenario: fn()) {
  scenarios.run(main, autostart: false, files: [("stations.csv", station_list())], () => {
    move_clock(noon - Clock.now())
    start(arguments)
    scenario()
  })
}

fn signed(message: Str, signer: Str) -> Text {
  "{message} {codec.hex(sha256.hmac_bytes(key_of(signer), message))}\n"
}

// Sends a datagram, and returns the reply, which is empty if there wasn't one.
fn send_datagram(sender: Str, text: Str) -> Text {
  udp_connect_to(sender, 8090)
  write_bytes(sender, text, 5s).bytes().utf8_lossy().trim_end()
}

// Returns the reply's first two words.
fn send_report(station: Str, measured: Moment, values: Str) -> Text {
  reply = send_datagram(station, signed("OBS {station} {time.format(measured)} {values}", station))
  reply.words().list().first_items(2).join(" ")
}

test "an acknowledged report survives a power failure" {
  with_server(() => {
    expect send_datagram("a", signed("OBS a 2027-01-07T12:00:00Z -5 1000 3", "a"))
      == "OK saved a 2027-01-07T12:00:00.000Z"
    power_loss()
    start(arguments)
    expect send_report("a", noon, "-5 1000 3") == "OK repeat"
    expect send_report("a", noon, "-6 1000 3") == "ERR conflict"
  })
}

test "a report that can't be saved isn't acknowledged" {
  with_server(() => {
    set_disk_fault(:full)
    expect send_report("a", noon, "-5 1000 3") == "ERR down"
    set_disk_fault(:ok)
    expect send_report("a", noon, "-5 1000 3") == "OK saved"
  })
}

test "a malformed report is refused, and other datagrams are ignored" {
  with_server(() => {
    expect send_report("a", noon, "cold 1000 3") == "ERR malformed"
    expect send_datagram("a", "ERR malformed") == ""
    expect send_datagram("a", "OBS ") == ""
  })
}

test "nobody but a station can send its reports" {
  with_server(() => {
    message = "OBS a 2027-01-07T12:00:00Z 9 1000 3"
    expect send_datagram("forger", message) == "ERR malformed"
    expect send_datagram("forger", signed(message, "b")) == "ERR denied"
    expect send_datagram("forger", signed(message, "a").replace(" 9 ", " 8 ")) == "ERR denied"
    expect send_report("stranger", noon, "9 1000 3") == "ERR denied"
    expect send_report("a", noon, "-5 1000 3") == "OK saved"
  })
}

test "the server doesn't start with a bad list of stations" {
  list = station_list() + "a,60,25,0,{key_of("a")}\n"
  scenarios.run(main, autostart: false, files: [("stations.csv", list)], () => {
    outcome = scenarios.run_command(arguments.join(" "))
    expect outcome.exit_code == 2
    expect outcome.stderr.contains("is listed twice")
  })
}

test "a set is frozen ten minutes after its cutoff" {
  with_server(() => {
    scenarios.wait(9m + 58s)
    expect send_report("a", noon, "-5 1000 3") == "OK saved"
    scenarios.wait(2s)
    expect send_report("b", noon, "-5 1000 3") == "OK late"
  })
}
