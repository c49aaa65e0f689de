// These tests run the real main on a simulated network, disk and clock.
import codec
import sha256
import tasks
import time
import server/scenarios {
  checkpoint, close, kill, move_clock, power_loss, send_sigterm, set_disk_fault, start,
  udp_connect_to, wait, write_bytes,
}
import ./fixtures {
  along, header, id_at, in_one_place, key_of, list_of, midnight, noon, Place, row_of,
}
import ./quantity { Quantity, Tenths }

with scenarios

// ## The server

// Five stations within 25 km of one another, and one that's far from them all.
fn region() -> Text {
  near = List.filled_by(5, i => Place { id: id_at(i), latitude: 62.1 + F64(i) * 0.05 })
  list_of(near + [Place { id: "far", latitude: 69.7, longitude: 27.0 }])
}

const town_ids: List<Text> = List.filled_by(10, i => id_at(i))

// Ten stations in one place.
fn town() -> Text { list_of(in_one_place(town_ids.size)) }

const arguments: List<Text> = [
  "--stations", "stations.csv", "--udp", "127.0.0.1:8091", "--tcp", "127.0.0.1:8090", "--data",
  "data",
]

// Starts the server on a list of stations, with the clock at `start_time`.
fn with_server(list: Str, start_time: Moment = noon, scenario: fn()) {
  scenarios.run(main, autostart: false, files: [("stations.csv", list)], () => {
    move_clock(start_time - Clock.now())
    start(arguments)
    scenario()
  })
}

// Expects the server to exit with the code for a bad setting, and returns what it said.
fn startup_error(list: Str, options: Str = "") -> Text {
  var stderr = ""
  scenarios.run(main, autostart: false, files: [("stations.csv", list)], () => {
    outcome = scenarios.run_command("{arguments.join(" ")} {options}")
    expect outcome.exit_code == 2
    stderr = outcome.stderr
  })

  stderr
}

// Sets the clock, and gives the server time to notice.
fn skip_to(moment: Moment) {
  move_clock(moment - Clock.now())
  wait(31s)
}

// ## Its stations and modelers

fn signed(message: Str, signer: Str) -> Text {
  "{message} {codec.hex(sha256.hmac_bytes(key_of(signer), message))}\n"
}

// Sends a datagram, and returns the reply, which is empty if there wasn't one. A simulation may
// hold the server up for many seconds.
fn send_datagram(sender: Str, text: Str) -> Text {
  udp_connect_to(sender, 8091)
  write_bytes(sender, text, 2m).bytes().utf8_lossy().trim_end()
}

// Returns the reply's first two words.
fn send_report(station: Str, measured: Moment, values: Str) -> Text {
  reply = send_datagram(station, signed("OBS {station} {time.format(measured)} {values}", station))
  reply.words().list().first_items(2).join(" ")
}

fn fetch(cutoff: Str) -> Text { ask("GET {cutoff}") }

// Sends a request on a new connection.
fn ask(request: Str) -> Text {
  reply = write_bytes("modeler", "{request}\n", 10s).bytes().utf8_lossy()
  close("modeler")
  reply
}

fn record_reply(station: Str, rows: [Text]) -> Text {
  body = "cutoff,quantity,lean,offset\n" + rows.map(row => "{row}\n").join("")
  "OK {station} {body.size}\n{body}"
}

// Returns a cutoff's set, once stations a, b and so on have each sent these values for it. One
// whose values are empty stays silent.
fn set_from(reports: [Text], cutoff: Moment = noon) -> Text {
  skip_to(cutoff)
  for i, values in reports {
    if not values.is_empty() { expect send_report(id_at(i), cutoff, values) == "OK saved" }
  }

  skip_to(cutoff + 10m)
  fetch("latest")
}

// Reports of one quantity for `set_from`, from a word for each station. One with a dash is silent.
fn reports_of(quantity: Quantity, words: Str) -> List<Text> {
  words.words().map(word => {
    fields = Quantity.all.map(other => if other == quantity { word } else { "-" })
    if word == "-" { "" } else { fields.join(" ") }
  })
}

// ## Starting and stopping

test "the server doesn't start with a bad list of stations" {
  expect startup_error(region() + "a,60,25,0,{key_of("a")}\n").contains("is listed twice")
}

test "the server doesn't start if anything but a quantity is exempt" {
  expect startup_error(list_of([Place { id: "a", exempt: "humidity" }])).contains("exempt")
}

test "the server doesn't start with a misspelled column, and says which it is" {
  heading = each("Exempt", "exempts", "name", "exempt ")
  message = startup_error("{header},{heading}\na,60,25,0,{key_of("a")},temperature\n")
  expect message.contains("column 6 ") and not message.contains(key_of("a"))
}

test "a list of stations that lacks its header doesn't get a key into the log" {
  message = startup_error("a,{key_of("a")},60,25,0\n")
  expect message.contains("on line 1") and not message.contains(key_of("a"))
}

test "the server starts with the known columns, in any order" {
  list = each(
    list_of([Place { id: "a", exempt: "temperature" }]),
    "key,id,height,longitude,latitude\n{key_of("a")},a,0,25,60\n",
  )
  with_server(list, () => { expect send_report("a", noon, "-5 1000 3 -") == "OK saved" })
}

test "the server doesn't start with a period outside 10m to 48h" {
  expect startup_error(region(), "--record {each("599s", "172801s")}")
    .contains("must be from 10m to 48h")
}

test "the server doesn't start with an interval or a wait that's out of bounds" {
  (option, rule) = each(
    ("--interval 1500ms", "must be a whole number of seconds, from 1s to 24h"),
    ("--interval 25h", "must be a whole number of seconds, from 1s to 24h"),
    ("--wait 181m", "must be at most 3h"),
  )
  expect startup_error(region(), option).contains(rule)
}

test "a second server on the same data or the same ports exits, and the first carries on" {
  with_server(town(), () => {
    expect send_report("a", noon, "-5 1000 3 -") == "OK saved"
    command = arguments.join(" ")
    expect scenarios.run_command(command.replace(":809", ":909")).exit_code == 3
    expect scenarios.run_command(command.replace("--data data", "--data other")).exit_code == 1
    expect send_report("a", noon, "-5 1000 3 -") == "OK repeat"
  })
}

test "a station that's taken off the list is a stranger, but keeps its old sets and its record" {
  with_server(list_of(in_one_place(4)), noon - 1h, () => {
    before = set_from(List.filled(4, "-5.0 - - -"), noon - 1h)
    expect row_of(before, "d").starts_with("-5.0,accepted,")

    scenarios.write_file("stations.csv", list_of(in_one_place(3)))
    start(arguments)
    skip_to(noon)
    expect send_report("d", noon, "-5.0 - - -") == "ERR denied"
    expect ask("RECORD d") == "ERR no_station\n"
    after = set_from([])
    expect after.starts_with("OK 2027-01-07T12:00:00.000Z ") and not after.contains("\nd,")
    expect fetch("2027-01-07T11:00:00Z") == before

    scenarios.write_file("stations.csv", list_of(in_one_place(4)))
    start(arguments)
    expect ask("RECORD d") == record_reply("d", ["2027-01-07T11:00:00.000Z,temperature,level,0.0"])
  })
}

test "a shutdown doesn't wait for an idle modeler or the next cutoff" {
  with_server(region(), () => {
    expect write_bytes("modeler", "GET latest\n", 1s).bytes().starts_with("OK ")
    since = checkpoint()
    send_sigterm()
    expect since.exit_codes() == [0] and checkpoint().at - since.at < 1000
  })
}

// ## Taking reports

test "an acknowledged report survives a power failure" {
  with_server(region(), () => {
    expect send_datagram("a", signed("OBS a 2027-01-07T12:00:00Z -5 1000 3 -", "a"))
      == "OK saved a 2027-01-07T12:00:00.000Z"
    power_loss()
    start(arguments)
    expect send_report("a", noon, "-5 1000 3 -") == "OK repeat"
    expect send_report("a", noon, "-6 1000 3 -") == "ERR conflict"
  })
}

test "a report that can't be saved isn't acknowledged" {
  with_server(region(), () => {
    set_disk_fault(:full)
    expect send_report("a", noon, "-5 1000 3 -") == "ERR down"
    set_disk_fault(:ok)
    expect send_report("a", noon, "-5 1000 3 -") == "OK saved"
  })
}

test "a malformed report is refused, and other datagrams are ignored" {
  with_server(region(), () => {
    expect send_report("a", noon, "cold 1000 3 -") == "ERR malformed"
    expect send_datagram("a", "ERR malformed") == ""
    expect send_datagram("a", "OBS ") == ""
  })
}

test "a datagram of over 512 bytes gets no reply" {
  with_server(town(), () => {
    template = "OBS a 2027-01-07T12:00:00Z -5.0ZEROS - - -"
    for (size, reply) in [(513, ""), (512, "OK saved a 2027-01-07T12:00:00.000Z")] {
      zeros = "0".repeat(size - signed(template.replace("ZEROS", ""), "a").size)
      datagram = signed(template.replace("ZEROS", zeros), "a")
      expect datagram.size == size
      expect send_datagram("a", datagram) == reply
    }
  })
}

test "a report from the future or the distant past is refused, with its station and its time" {
  with_server(town(), () => {
    expect send_datagram("a", signed("OBS a 2027-01-07T12:06:00Z -5 - - -", "a"))
      == "ERR future a 2027-01-07T12:06:00.000Z"
    expect send_datagram("a", signed("OBS a 2027-01-06T19:00:00Z -5 - - -", "a"))
      == "ERR expired a 2027-01-06T19:00:00.000Z"
  })
}

test "nobody but a station can send its reports" {
  with_server(region(), () => {
    message = "OBS a 2027-01-07T12:00:00Z 9 1000 3 -"
    expect send_datagram("forger", message) == "ERR malformed"
    expect send_datagram("forger", signed(message, "b")) == "ERR denied"
    expect send_datagram("forger", signed(message, "a").replace(" 9 ", " 8 ")) == "ERR denied"
    expect send_report("stranger", noon, "9 1000 3 -") == "ERR denied"
    expect send_report("a", noon, "-5 1000 3 -") == "OK saved"
  })
}

test "the signature covers a value as it was sent" {
  with_server(town(), () => {
    datagram = signed("OBS a 2027-01-07T12:00:00Z - 1013.25 - -", "a")
    changed = datagram.replace("1013.25", each("1013.3", "1013.26", "1013.250"))
    expect send_datagram("forger", changed) == "ERR denied"
  })
}

test "after a kill, a report is a repeat only if it has the same hundredths" {
  with_server(town(), () => {
    expect send_report("a", noon, "-5.24 1013.25 4.96 90.05") == "OK saved"
    kill()
    start(arguments)
    for (pressure, reply) in [
      ("1013.25", "OK repeat"),
      ("1013.250", "OK repeat"),
      ("1013.35", "ERR conflict"),
      ("1013.26", "ERR conflict"),
      ("1013.3", "ERR conflict"),
      ("1013.255", "ERR malformed"),
    ] {
      expect send_report("a", noon, "-5.24 {pressure} 4.96 90.05") == reply
    }
  })
}

// ## Answering modelers

test "a modeler fetches a set by its cutoff, or the latest" {
  with_server(region(), () => {
    expect send_report("far", noon, "-5 1000 - -") == "OK saved"
    expect fetch("2027-01-07T12:00:00Z") == "ERR no_set\n"
    skip_to(noon + 10m)

    set = fetch("latest")
    (first_line, body) = set.cut('\n')
    expect first_line == "OK 2027-01-07T12:00:00.000Z {(body else "").size}"
    expect row_of(set, "far").starts_with("-5.0,unchecked")
    expect row_of(set, "far", :wind_speed).starts_with(",missing")
    expect fetch("2027-01-07T14:00:00+02:00") == set
    expect fetch("2027-01-07T12:30:00Z") == "ERR no_set\n"
  })
}

test "a bad request closes the connection" {
  with_server(region(), () => {
    reply =
      write_bytes("stranger", each("GET noon\nGET latest\n", "RECORD a b\n", "x".repeat(999)), 1s)
    expect reply.bytes() == "ERR malformed\n"
    expect reply.is_closed()
  })
}

// ## Freezing a set

test "a set is frozen ten minutes after its cutoff" {
  with_server(region(), () => {
    wait(9m + 58s)
    expect send_report("a", noon, "-5 1000 3 -") == "OK saved"
    wait(2s)
    expect send_report("b", noon, "-5 1000 3 -") == "OK late"
  })
}

test "a report that's stamped just after a cutoff waits for the next set" {
  with_server(town(), noon + 1m, () => {
    expect send_report("a", noon - 10m, "-9.0 - - -") == "OK saved"
    expect send_report("a", noon + 2s, "-10.0 - - -") == "OK saved"
    skip_to(noon + 70m)
    expect fetch("2027-01-07T12:00:00Z")
      .contains("\na,65,25,0,temperature,2027-01-07T11:50:00.000Z,-9.0,unchecked,few_neighbors,\n")
    expect fetch("2027-01-07T13:00:00Z")
      .contains("\na,65,25,0,temperature,2027-01-07T12:00:02.000Z,-10.0,unchecked,few_neighbors,\n")
  })
}

test "of the reports that race the freeze, the set has just those that were on time" {
  with_server(region(), () => {
    move_clock(noon + 10m - 30s - Clock.now())
    wait(29s)
    senders = ["a", "b", "c", "d", "e"]
    replies = simulate(only: [], () => {
      tasks.map_index(senders.size, i => {
        wait(noon + 10m - Clock.now() + 1ms * (i - 2))
        send_report(senders[i], noon, "-5 1000 3 -")
      })
    })

    wait(31s)
    set = fetch("2027-01-07T12:00:00Z")
    for i, station in senders {
      expect replies[i]
        == if row_of(set, station).starts_with("-5.0,") { "OK saved" } else { "OK late" }
    }
  })
}

test "a set stays the same after late reports, a clock set back and a new list of stations" {
  with_server(region(), () => {
    expect send_report("a", noon - 10m, "-5 1000 3 -") == "OK saved"
    skip_to(noon + 10m)
    set = fetch("2027-01-07T12:00:00Z")
    expect row_of(set, "a").starts_with("-5.0,")

    for station in ["a", "b"] {
      expect send_report(station, noon, "-6 1000 3 -") == "OK late"
    }

    skip_to(noon + 1m)
    expect send_report("c", noon, "-6 1000 3 -") == "OK late"
    skip_to(noon + 10m)
    power_loss()
    scenarios.write_file("stations.csv", region().replace(",25,0,", ",25,99,"))
    start(arguments)
    expect fetch("2027-01-07T12:00:00Z") == set
  })
}

test "whatever fails, an acknowledged report is in its set, and a fetched set stays the same" {
  with_server(region(), () => {
    (reply, fetched) = simulate(() => {
      acknowledgment = send_report("a", noon, "-5 1000 3 -")
      skip_to(noon + 10m)
      (acknowledgment, fetch("2027-01-07T12:00:00Z"))
    })

    _ = send_report("b", noon, "-6 1000 3 -")
    wait(31s)
    set = fetch("2027-01-07T12:00:00Z")
    expect set.starts_with("OK ")
    if reply == "OK saved" { expect row_of(set, "a").starts_with("-5.0,") }
    if fetched.starts_with("OK ") { expect fetched == set }
  })
}

test "cutoffs that passed while the server was down get their sets" {
  with_server(region(), () => {
    expect send_report("a", noon, "-5 1000 3 -") == "OK saved"
    kill()
    move_clock(30h)
    start(arguments)
    wait(1s)  // It catches up in the background.
    expect row_of(fetch("2027-01-07T12:00:00Z"), "a").starts_with("-5.0,")
    expect fetch("latest").starts_with("OK 2027-01-08T17:00:00.000Z")
  })
}

test "a report outlasts a long pause, until its set has been made" {
  with_server(region(), () => {
    expect send_report("a", noon, "-5 1000 3 -") == "OK saved"

    // The machine is suspended for a day, and the station reports before the publisher wakes.
    move_clock(24h)
    expect send_report("a", noon + 24h, "-6 1000 3 -") == "OK saved"
    wait(31s)
    expect row_of(fetch("2027-01-07T12:00:00Z"), "a").starts_with("-5.0,")
  })
}

// ## Rounding

test "a set gives each value with two decimals to the nearest tenth" {
  with_server(town(), () => {
    set = set_from(["-5.24 1013.25 4.96 90.05"])
    expect Quantity.all.map(quantity => row_of(set, "a", quantity))
      == ["-5.2", "1013.3", "5.0", "90.1"].map(value => "{value},unchecked,few_neighbors,")
  })
}

test "a half goes away from zero, and zero has no sign" {
  with_server(town(), () => {
    (sent, given) = each(("-5.25", "-5.3"), ("-0.04", "0.0"), ("0.05", "0.1"))
    expect row_of(set_from(["{sent} - - -"]), "a") == "{given},unchecked,few_neighbors,"
  })
}

test "whether a reading is possible is judged once it's rounded" {
  with_server(town(), () => {
    set = set_from(["45.04 - -0.04 -", "45.05 - -0.05 -"])
    expect row_of(set, "a").starts_with("45.0,unchecked,")
    expect row_of(set, "a", :wind_speed).starts_with("0.0,unchecked,")
    expect row_of(set, "b") == ",rejected,impossible,45.1 is out of range"
    expect row_of(set, "b", :wind_speed) == ",rejected,impossible,-0.1 is out of range"
  })
}

test "a calm is judged by the rounded speed" {
  with_server(town(), () => {
    (sent, speed, direction) =
      each(("1.95", "2.0,", "90.0,unchecked,"), ("1.94", "1.9,", ",rejected,calm,"))
    set = set_from(["- - {sent} 90"])
    expect row_of(set, "a", :wind_speed).starts_with(speed)
    expect row_of(set, "a", :wind_direction).starts_with(direction)
  })
}

test "a jump is measured between rounded readings" {
  with_server(town(), noon - 1h, () => {
    for station in town_ids[..4] {
      expect send_report(station, noon - 1h, "-10.0 - - -") == "OK saved"
    }

    (sent, row) = each(("-19.04", "-19.0,accepted,,"), ("-19.05", "-19.1,accepted,confirmed_jump,"))
    set = set_from(List.filled(4, "{sent} - - -"))
    for station in town_ids[..4] { expect row_of(set, station).starts_with(row) }
  })
}

test "the neighbors vote on a rounded reading" {
  with_server(town(), () => {
    (sent, row) = each(
      ("-5.95", "-6.0,accepted,,agrees with b c d"),
      ("-5.94", ",rejected,outlier,-5.9 differs from b c d"),
    )
    expect row_of(set_from(reports_of(:temperature, "{sent} -10.0 -10.0 -10.0")), "a") == row
  })
}

test "a test is between rounded readings" {
  with_server(town(), () => {
    (sent, outcome) = each(("-7.96", "level,2.0"), ("-7.94", "high,2.1"))
    _ = set_from(reports_of(:temperature, "{sent} -10.04 -10.04 -10.04"))
    expect ask("RECORD a") == record_reply("a", ["2027-01-07T12:00:00.000Z,temperature,{outcome}"])
  })
}

// ## Readings that are impossible, stuck or calm

test "an impossible value and a stuck one are withheld, each with its reason" {
  with_server(region(), () => {
    for hours in 0..5 {
      expected = if hours == 0 { "OK saved" } else { "OK late" }
      expect send_report("far", noon - 1h * hours, "0 0 {hours} -") == expected
    }

    skip_to(noon + 10m)
    set = fetch("latest")
    expect row_of(set, "far") == ",rejected,stuck,0.0 hasn't moved since 2027-01-07T08:00:00.000Z"
    expect row_of(set, "far", :pressure) == ",rejected,impossible,0.0 is out of range"
    expect row_of(set, "far", :wind_speed).starts_with("0.0,unchecked")
  })
}

test "cups that are stuck at zero show a calm, but an impossible speed doesn't" {
  with_server(town(), noon - 6h, () => {
    for hours in reverse 1..=6 { _ = set_from(["- - 0.0 {90 + hours}"], noon - 1h * hours) }

    set = set_from(["- - 0.0 90", "- - -1.0 90"])
    expect row_of(set, "a", :wind_speed).starts_with(",rejected,stuck,")
    expect row_of(set, "a", :wind_direction).starts_with(",rejected,calm,")
    expect row_of(set, "b", :wind_speed).starts_with(",rejected,impossible,")
    expect row_of(set, "b", :wind_direction) == "90.0,unchecked,few_neighbors,"
  })
}

test "after a kill, a barometer that creeps within one tenth is stuck, until it reaches the next" {
  with_server(town(), () => {
    for hours in 1..=6 {
      expect send_report("a", noon - 1h * hours, "- 1013.{22 - hours} - -") == "OK late"
      expect send_report("b", noon - 1h * hours, "- 1013.22 - -") == "OK late"
    }

    kill()
    start(arguments)
    set = set_from(["- 1013.22 - -", "- 1013.22 - -"])
    for station in ["a", "b"] {
      expect row_of(set, station, :pressure)
        == ",rejected,stuck,1013.2 hasn't moved since 2027-01-07T06:00:00.000Z"
    }

    skip_to(noon + 1h)
    expect send_report("a", noon + 1h, "- 1013.25 - -") == "OK saved"
    skip_to(noon + 70m)
    expect row_of(fetch("latest"), "a", :pressure) == "1013.3,unchecked,few_neighbors,"
  })
}

const flicker: List<Text> = [
  "-5.00", "-5.01", "-5.00", "-5.01", "-5.02", "-5.01", "-5.03", "-5.00", "-4.99", "-4.98", "-5.01",
  "-5.04", "-4.97",
]

test "iced thermometers are stuck though their hundredths flicker, and don't outvote a sound one" {
  with_server(town(), midnight + 2h, () => {
    for i, sent in flicker {
      cutoff = midnight + 2h + 1h * i
      sound = if i == 12 { "-17.0" } else { "-" }
      set = set_from(reports_of(:temperature, "{sent} {sent} {sent} {sound}"), cutoff)
      verdict = if cutoff < midnight + 6h { "-5.0,accepted," } else { ",rejected,stuck," }
      for station in town_ids[..3] { expect row_of(set, station).starts_with(verdict) }
    }

    expect row_of(fetch("latest"), "d") == "-17.0,unchecked,few_neighbors,"
  })
}

// ## Outliers

test "a reading that its neighbors contradict is withheld, and the rest of its report isn't" {
  with_server(region(), () => {
    for station in ["a", "b", "d", "e"] {
      expect send_report(station, noon, "-20 1030 2 -") == "OK saved"
    }

    for station in ["c", "far"] {
      expect send_report(station, noon, "0 1030 2 -") == "OK saved"
    }

    skip_to(noon + 10m)

    set = fetch("latest")
    expect row_of(set, "a") == "-20.0,accepted,,agrees with b d e"
    expect row_of(set, "c") == ",rejected,outlier,0.0 differs from b d a e"
    expect row_of(set, "c", :pressure) == "1030.0,accepted,,agrees with b d a e"
    expect row_of(set, "far") == "0.0,unchecked,few_neighbors,"
  })
}

test "a vane that points against its neighbors is withheld, and so is one in a calm" {
  with_server(region(), () => {
    for (station, wind) in [
      ("a", "6 350"),
      ("b", "7 10"),
      ("c", "6 0"),
      ("d", "6 180"),
      ("e", "1.5 0"),
    ] {
      expect send_report(station, noon, "- - {wind}") == "OK saved"
    }

    skip_to(noon + 10m)
    set = fetch("latest")
    expect row_of(set, "a", :wind_direction) == "350.0,accepted,,agrees with b c"
    expect row_of(set, "d", :wind_direction) == ",rejected,outlier,180.0 differs from c b a"
    expect row_of(set, "e", :wind_direction) == ",rejected,calm,0.0 was measured in too little wind"
  })
}

// a and d are exactly as bad as each other, and each needs the other to be outvoted.
test "a tie doesn't shield a wild reading, and the others are judged as if it hadn't been sent" {
  (quantity, tied, wild) = each<(Quantity, Str, Str)>(
    (:temperature, "-25.0 -20.0 -20.0 -15.0", ""),
    (:temperature, "-25.0 -20.0 -20.0 -15.0", "40.0"),
    (:temperature, "-25.0 -20.0 -20.0 -15.0", "0.0"),
    (:temperature, "-25.0 -20.0 -20.0 -15.0", "40.0 -60.0"),
    (:temperature, "-25.0 -20.0 -20.0 -15.0", "0.0 -40.0"),
    (:wind_speed, "2.0 8.0 9.0 15.0", "70.0"),
  )
  with_server(town(), () => {
    set = set_from(reports_of(quantity, "{tied} {wild}"))
    for station in town_ids[4..4 + wild.words().count()] {
      expect row_of(set, station, quantity).starts_with(",rejected,outlier,")
    }

    for i, verdict in [
      "disputed,differs from b c d",
      "few_neighbors,agrees with c; differs from a d",
      "few_neighbors,agrees with b; differs from a d",
      "disputed,differs from a b c",
    ] {
      value = tied.words().list()[i]
      expect row_of(set, town_ids[i], quantity) == "{value},unchecked,{verdict}"
    }
  })
}

// ## Cold snaps

// Every station reads -5 at ten to twelve. At noon these have dropped to -20.
fn set_after_drop_at(cold: [Text]) -> Text {
  for station in ["a", "b", "c", "d", "e", "far"] {
    expect send_report(station, noon - 10m, "-5 1030 2 -") == "OK saved"
    expect send_report(station, noon, "{if cold.has(station) { -20 } else { -5 }} 1030 2 -")
      == "OK saved"
  }

  skip_to(noon + 10m)
  fetch("latest")
}

test "a cold snap that two neighbors confirm is accepted" {
  with_server(region(), () => {
    expect row_of(set_after_drop_at(["a", "b", "c"]), "a")
      .starts_with("-20.0,accepted,confirmed_jump,jumped from -5.0; agrees with b c")
  })
}

test "the same drop is withheld if the neighbors don't share it, and unchecked if there are none" {
  with_server(region(), () => {
    set = set_after_drop_at(["a", "b", "far"])
    expect row_of(set, "a") == ",rejected,jump,-20.0 jumped from -5.0; differs from c d e"
    expect row_of(set, "c") == "-5.0,accepted,,agrees with d e"
    expect row_of(set, "far") == "-20.0,unchecked,unconfirmed_jump,jumped from -5.0"
  })
}

// Returns noon's set, after a mild hour. By then h and i have dropped to -20 °C.
fn set_after_snap(a: Str, j: Str) -> Text {
  _ = set_from(reports_of(:temperature, "-1 -4 -5 -5 -5 -5 -5 -5 -5 -5"), noon - 1h)
  set_from(reports_of(:temperature, "{a} -4 -5 -5 -5 -5 -5 -20 -20 {j}"))
}

test "a cold snap is accepted, whatever a rejected station beside it reads" {
  with_server(town(), noon - 1h, () => {
    (a, verdict) = each(("0", ",rejected,outlier,"), ("40", ",rejected,jump,"), ("-", ",missing,"))
    set = set_after_snap(a, j: "-20")
    expect row_of(set, "a").starts_with(verdict)
    for station in town_ids[1..7] { expect row_of(set, station).contains(",accepted,,") }
    for station in town_ids[7..] {
      expect row_of(set, station).starts_with("-20.0,accepted,confirmed_jump,")
    }
  })
}

test "two stations beside a rejected one still aren't enough for a cold snap" {
  with_server(town(), noon - 1h, () => {
    set = set_after_snap(a: "0", j: "-5")
    for station in ["h", "i"] { expect row_of(set, station).starts_with(",rejected,jump,") }
  })
}

// Each station reads about -5 from ten past eleven, and at noon a cold snap reaches three of them.
// It's milder at b, so the others rely on b's having dropped too.
test "a reading that an earlier set rejected doesn't count against a cold snap" {
  places = along([0.0, 1.1, 2.2, 3.3, 4.4, 5.6])
  ids = places.map(place => place.id)
  with_server(list_of(places), noon - 1h, () => {
    is_b_faulty = each(false, true)
    for station in ids {
      if station == "b" and not is_b_faulty { continue }
      expect send_report(station, noon - 1h, "{if station == "b" { -25 } else { -5 }} - - -")
        == "OK saved"
    }

    skip_to(noon - 50m)
    if is_b_faulty {
      expect row_of(fetch("latest"), "b").starts_with(",rejected,outlier")

      // Neither a restart nor a repeat of the report makes the server forget.
      power_loss()
      start(arguments)
      expect send_report("b", noon - 1h, "-25 - - -") == "OK repeat"
    }

    skip_to(noon)
    for i, station in ids {
      for step in 1..=5 {
        expect send_report(station, noon - 1h + 10m * step, "-5.{step % 2} - - -") == "OK saved"
      }

      expect send_report(station, noon, "{[-20, -14, -20, -5, -5, -5][i]} - - -") == "OK saved"
    }

    skip_to(noon + 10m)
    set = fetch("latest")
    expect row_of(set, "a").starts_with("-20.0,accepted,confirmed_jump")
    expect row_of(set, "b").starts_with("-14.0,accepted,confirmed_jump")
    expect row_of(set, "c").starts_with("-20.0,accepted,confirmed_jump")
  })
}

// ## Records

// b, c and d read -10.0 °C at midnight and rise by 0.1 each hour, and a reads 3.0 above them. They
// all read `drop` below that.
fn send_temperatures(hour: Int, drop: Tenths = 0.0) {
  cutoff = midnight + 1h * hour
  skip_to(cutoff)
  for station in ["a", "b", "c", "d"] {
    temperature = Tenths.units(hour + if station == "a" { -70 } else { -100 }) - drop
    expect send_report(station, cutoff, "{temperature} - - -") == "OK saved"
  }
}

fn run_hours(first: Int, last: Int) {
  for hour in first..=last {
    send_temperatures(hour)
    skip_to(midnight + 1h * hour + 10m)
  }
}

// The reply to `RECORD a`, if it has the tests of these hours.
fn warm_record(first: Int, last: Int) -> Text {
  rows = List.filled_by(last + 1 - first, i => {
    "{time.format(midnight + 1h * (first + i))},temperature,high,3.0"
  })

  record_reply("a", rows)
}

test "a record has its station's tests, oldest first, and it and a bias survive a kill" {
  with_server(town(), midnight, () => {
    run_hours(0, 12)
    expect ask("RECORD a") == warm_record(0, 12)
    kill()
    start(arguments)
    expect ask("RECORD a") == warm_record(0, 12)
    run_hours(13, 13)
    expect row_of(fetch("latest"), "a") == ",rejected,biased,high in 13 of 13 tests"
  })
}

test "a record has the latest set's tests, and those of its period" {
  with_server(town(), midnight, () => {
    run_hours(0, 4)
    kill()
    start(arguments + ["--record", "2h"])
    expect ask("RECORD a") == warm_record(2, 4)
    skip_to(midnight + 3h + 30m)
    expect fetch("latest").starts_with("OK 2027-01-07T03:00:00.000Z")
    expect ask("RECORD a") == warm_record(1, 3)
  })
}

test "a set's tests are in its order of quantities" {
  with_server(town(), () => {
    expect send_report("a", noon, "-5.5 996 5 20") == "OK saved"
    for i, station in ["b", "c", "d", "e"] {
      expect send_report(station, noon, "-5 1000 5 {340 + i}") == "OK saved"
    }

    skip_to(noon + 10m)
    expect ask("RECORD a") == record_reply("a", [
      "2027-01-07T12:00:00.000Z,temperature,level,-0.5",
      "2027-01-07T12:00:00.000Z,pressure,low,-4.0",
      "2027-01-07T12:00:00.000Z,wind_speed,level,0.0",
      "2027-01-07T12:00:00.000Z,wind_direction,high,38.0",
    ])
  })
}

test "an unlisted station has no record, and the connection stays open" {
  with_server(town(), () => {
    reply = write_bytes("technician", "RECORD {each("zz", "A", "a!")}\nRECORD a\n", 1s)
    expect reply.bytes() == "ERR no_station\n" + record_reply("a", [])
    expect not reply.is_closed()
  })
}

test "whatever fails, a set's tests are recorded once, and a late report doesn't change them" {
  with_server(town(), midnight, () => {
    run_hours(0, 0)
    send_temperatures(1)
    fetched = simulate(() => {
      skip_to(midnight + 70m)
      ask("RECORD a")
    })

    wait(31s)
    expect send_report("e", midnight + 1h, "-6.9 - - -") == "OK late"
    expect ask("RECORD a") == warm_record(0, 1)
    expect ask("RECORD e") == record_reply("e", [])
    if fetched.starts_with("OK ") {
      expect fetched == warm_record(0, 0) or fetched == warm_record(0, 1)
    }
  })
}

// ## Bias

test "a bias takes a period that holds six cutoffs" {
  (period, first_biased_hour) = each<(Str, Int?)>(("5h", none), ("6h", 6))
  with_server(town(), midnight, () => {
    start(arguments + ["--record", period])
    for hour in 0..=12 {
      run_hours(hour, hour)
      row = row_of(fetch("latest"), "a")
      if first_biased_hour is some(first) and hour >= first {
        expect row == ",rejected,biased,high in 6 of 6 tests"
      } else {
        expect row == "{Tenths.units(hour - 70)},accepted,,agrees with b c d"
      }
    }
  })
}

test "a backward vane is found biased, and stays withheld when two neighbors fall silent" {
  with_server(town(), midnight, () => {
    for hour in 0..=15 {
      reports = [20, 190, 195, 205, 210].map(start => "- - - {start + 3 * hour}")
      set = set_from(reports.first_items(if hour < 15 { 5 } else { 3 }), midnight + 1h * hour)
      expect row_of(set, "a", :wind_direction)
        .starts_with(if hour < 12 { ",rejected,outlier," } else { ",rejected,biased," })
    }

    expect row_of(fetch("latest"), "a", :wind_direction)
      == ",rejected,biased,opposite in 15 of 15 tests"
    kill()
    start(arguments)
    tests = List.filled_by(15, hour => {
      "{time.format(midnight + 1h * hour)},wind_direction,opposite,-170.0"
    })

    expect ask("RECORD a") == record_reply("a", tests)
  })
}

test "a biased thermometer can still jump from a value that was withheld before a kill" {
  with_server(town(), midnight, () => {
    run_hours(0, 17)
    skip_to(midnight + 17h + 30m)
    kill()
    start(arguments)
    send_temperatures(18, drop: 12.0)
    skip_to(midnight + 18h + 10m)
    expect row_of(fetch("latest"), "a").starts_with("-17.2,accepted,confirmed_jump,")
    expect ask("RECORD a") == warm_record(0, 17)

    send_temperatures(19, drop: 12.0)
    skip_to(midnight + 19h + 10m)
    expect row_of(fetch("latest"), "a") == ",rejected,biased,high in 18 of 18 tests"
  })
}
