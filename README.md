# Weather observation screening

This server keeps faulty readings out of a forecast model, where one iced sensor could spoil a forecast. Weather stations send it their temperature, pressure and wind over UDP, and it checks each reading against the sensor's own past and against its neighbors. At each cutoff it freezes a set of observations, which modelers fetch over TCP. A set withholds each faulty reading and gives the reason, but it keeps a real cold snap.

## Trying it
Build the server with `stet build`. Then run this in bash, from the project's folder. It starts the server with a cutoff every ten seconds, reports a cold night on which one thermometer is wrong, and fetches the set.

```bash
tmp/main --stations example-stations.csv --data "$(mktemp -d)" --interval 10s --wait 2s \
  --udp 127.0.0.1:7400 --tcp 127.0.0.1:7400 > server.log 2>&1 &
sleep 1

cutoff=$(date -u +%FT%TZ -d @$(( $(date +%s) / 10 * 10 + 10 )))
report() {
  message="OBS $1 $cutoff $2 - - -"
  signature=$(printf %s "$message" | openssl dgst -sha256 -hmac "example-key-$1" -r | cut -c1-64)
  echo "$message $signature" > /dev/udp/127.0.0.1/7400
}
report kittila -34.0; report levi -27.5; report pokka 0.0; report sodankyla -33.1; report hanko -4.2
sleep 13

exec 3<> /dev/tcp/127.0.0.1/7400
echo "GET $cutoff" >&3
head -7 <&3 | tail -6 | cut -d, -f1,5,7-
kill $!
```

```
station,quantity,value,status,reason,detail
hanko,temperature,-4.2,unchecked,few_neighbors,
kittila,temperature,-34.0,accepted,,agrees with levi sodankyla
levi,temperature,-27.5,accepted,,agrees with kittila sodankyla
pokka,temperature,,rejected,outlier,0.0 differs from levi kittila sodankyla
sodankyla,temperature,-33.1,accepted,,agrees with kittila levi
```

## Running it
| Option | Meaning |
|-|-|
| `--stations` | This is the list of stations, which is read at startup. |
| `--udp`, `--tcp` | Stations send to the first address, and modelers fetch from the second. |
| `--data` | This folder holds the reports and the records, and keeps the sets for good. |
| `--interval` | There's a cutoff at each multiple of this in UTC. It's 1h by default, and is whole seconds from 1s to 24h. |
| `--wait` | A set is frozen this long after its cutoff. It's 10m by default, and at most 3h. |
| `--record` | A sensor's bias is judged over this period. It's 24h by default, and from 10m to 48h. |

The list is a CSV file of up to 2,000 stations, like example-stations.csv. Its columns are `id`, `latitude`, `longitude`, `height` in meters, and `key`. Give each station a random key of at least 16 characters, and keep the file secret.

Some sites really differ, such as a lighthouse in a warm sea. So the list may also have a column `exempt`, with any of `temperature`, `pressure`, `wind_speed` and `wind_direction` between spaces. Those sensors are screened and tested like others, but are never biased. Any other word there stops the server. So does a column with any other heading, and the error gives its position.

| Exit code | Meaning |
|-|-|
| 0 | The server was asked to stop. |
| 1 | Something else failed, such as a port that's in use. |
| 2 | An option or the list of stations is bad. |
| 3 | Another server is using the data. |
| 4 | The data is damaged, or a later release wrote it. |

## Sending reports
A report is one datagram:

    OBS STATION TIME TEMPERATURE PRESSURE SPEED DIRECTION SIGNATURE

The time is RFC 3339. The values are in °C, hPa at the station's own height, m/s and degrees, or `-` if there's none. Each has at most two decimals, apart from zeros at the end, so 1013.200 is 1013.2 and 1013.255 is malformed. The signature is the HMAC-SHA-256, in hex and under the station's key, of all that comes before the last space, just as it's sent.

Send a report again until a reply comes, and after `ERR down`. A datagram that doesn't begin with `OBS `, or has under 16 or over 512 bytes, gets no reply. Replies aren't signed, and all but the last two below go on with the station and the time.

| Reply | Meaning |
|-|-|
| `OK saved` | It's on disk, in time for its cutoff. |
| `OK late` | It missed its set, and only counts as the station's past. |
| `OK repeat` | The server already had it, with the same numbers to the hundredth. |
| `ERR conflict` | The station has a different report from the same minute, which stands. |
| `ERR future`, `ERR expired` | It's over 5 minutes ahead of the server's clock, or over 16 hours old. |
| `ERR down` | The server couldn't save it, or can't tell. |
| `ERR denied` | The station isn't listed, or the signature is wrong. |
| `ERR malformed` | It can't be read. |

## Fetching sets and records
Send the line `GET latest`, or `GET` and a cutoff in RFC 3339. The reply is the line `OK CUTOFF SIZE` and then that many bytes of CSV. Otherwise it's `ERR no_set`, `ERR down`, `ERR busy` or `ERR malformed`, and the last two close the connection.

The columns are `station,latitude,longitude,height,quantity,time,value,status,reason,detail`. There's a row for each station and quantity, about its latest reading since the previous cutoff, and from at most an hour before this one. The value is rounded to the nearest tenth, and a half away from zero, so -5.25 is given as -5.3 and -0.04 as 0.0. The detail is for people, and names the neighbors that were heard.

| Status | Has a value | Reason |
|-|-|-|
| `accepted` | yes | none, or `confirmed_jump` |
| `unchecked` | yes | `disputed` if the vote never settled, and otherwise `unconfirmed_jump` or `few_neighbors` |
| `rejected` | no | `impossible`, `stuck`, `calm`, `biased`, `jump` or `outlier` |
| `missing` | no | none |

To see how a station has done in the tests for bias, send `RECORD STATION`. The reply is the line `OK STATION SIZE` and then that many bytes of CSV, with the tests from the set that `GET latest` gives and from that set's period. They're oldest first, and then in a set's order of quantities. An unlisted station gets `ERR no_station`, and the connection stays open.

```
cutoff,quantity,lean,offset
2027-01-04T12:00:00.000Z,temperature,high,3.0
2027-01-04T12:00:00.000Z,wind_direction,level,-4.0
```

## How a reading is screened
Readings are screened and tested once they're rounded, so a verdict can be checked against the numbers in the sets. Each quantity is screened by itself, except that a direction is rejected as `calm` if its report has under 2 m/s of wind.

1. **It's checked against its own last 12 hours.** An impossible reading is rejected, and so is a stuck one, which ends a long run of four or more equal values. A sensor that jumps away from that value and comes straight back has only *spiked*, and is still stuck. A sudden jump is noted. Values that were withheld as `biased` count in this past, but other rejected ones can only show that the sensor is still stuck.
2. **A biased sensor's reading is rejected,** unless it's a jump, which may be a cold snap.
3. **Its neighbors vote on it.** Its *panel* is the eight nearest readings within 100 km that haven't been rejected. If two of them agree with it, it's accepted. Failing that, it's rejected if three disagree, and otherwise it's unchecked.
4. **The worst go first,** and the rest are heard again without them. A reading is worse if it has no supporter where the other has one, and after that if its average gap from its neighbors is wider. A removed reading is put back if those that remain don't contradict it. So is any group that would each be accepted if they were put back together.
5. **What's left in dispute is published as `disputed`.** That happens to readings that are exactly as bad as one another, and need one another to be outvoted. They don't shield a worse one that three milder readings contradict. So with -25, -20, -20, -15 and 40 °C, the -25 and the -15 are disputed, and the 40 is rejected.

| | Temperature, °C | Pressure, hPa | Speed, m/s | Direction, ° |
|-|-|-|-|-|
| Possible | -60 to 45 | 900 to 1,090 at sea level | 0 to 75 | 0 to 360 |
| Stuck after | 4 h | 6 h | 6 h | 6 h |
| A jump, within 3 h, is over | 3, and 6 an hour | 1.5, and 4 an hour | 8, and 6 an hour | never |
| Neighbors agree within | 4 | 2 | 5 | 60 |
| and for each 100 km | 3 | 4 | 3 | 30 |
| and for each 100 m of height | 0.5, or 3 if the higher is warmer | 0.5, or 2 if neither has an accepted temperature | 2 | 10 |
| and for each hour between them | 2 | 2 | 2 | 30 |

The last four rows add up to a pair's usual *room*. Neighbors are compared at sea level, with temperature adjusted by 6.5 °C a kilometer, pressure by the barometric formula, and wind not at all.

A jump gets extra room, of half its size, from a neighbor that shares it and agreed before it. A neighbor shares it by moving the same way, at least half as far, since an hour before it began. One that doesn't share it, and still reads as the station did before, gives it only half the usual room.

## How a bias is found
Once a set's verdicts are final, it *tests* each reading that isn't impossible, stuck, calm or a jump, even one that it rejected. The test is against the reading's panel, which has to have at least three members.

The reading leans `high` if it's above at least three of them, and all but one at most, by over half the usual room. It leans `low` if it's below them in the same way, and otherwise it's `level`. Its *offset* is the median of its differences from them at sea level, or the lower of two middle ones.

Directions differ the short way around, with clockwise positive and opposites at +180. One that's over 135° from a neighbor's, and over half the room, is both above and below it. A test that then leans both ways is `opposite`, and counts toward both a high bias and a low one.

A set looks at the earlier sets' tests from at most the period before its cutoff. A sensor is *biased* if the tests that lean one way:
- are at least six, and at least three quarters of its tests,
- include one from at least half the period ago,
- and include one of its latest three.

The detail then reads like `high in 20 of 24 tests`, or says `opposite` if those tests are enough by themselves, as for a vane that's mounted backward. The sensor is still tested, so it comes back by itself once it's repaired. A station with fewer than three neighbors on the list is never biased, but one whose neighbors fall silent stays biased until its tests are too old.

## Limits
**The server**
- It trusts its clock. If that's set a day ahead and then put back, that day's sets have been frozen empty, and stay so.
- A report that's stamped just after a cutoff waits for the next set, even if it arrives before this one is frozen.
- Stations get no reply while a restarted server catches up on its sets. With 2,000 stations, a report and a cutoff each minute and 48 missed sets, that took 85 seconds. A set that falls due meanwhile is frozen without the reports that went unanswered.
- Anyone who can reach the TCP address can read the sets and the records.
- Each modeler that asks for a set and doesn't read it holds a copy in the server's memory. With a set of 3 MB, 600 of them took 1.3 GB.

**Faults that can reach the model**
- An iced sensor that flickers between two tenths, as between -5.04 and -5.05 °C, isn't stuck, and is left to its neighbors.
- So is one whose spike takes the place of one of the four equal values. A station that reports every three hours may have just four reports in any 12 hours, so one spike frees it for 12 hours, as one lost report does.
- So is one whose spike comes over three hours after it last gave its stuck value, if no set rejects that spike except as `biased`.
- Three faulty neighbors that agree look like a cold snap, and pass until they're found stuck.
- A `disputed` reading keeps its value, however far off it is. A vote can also fail to settle without a tie, as when withholding a reading would bring back others that clear it. With 12, 15, 9, 12, 3, 0, 6, 12, 12 and 0 °C in one place, that's the 6.
- A bias of up to half the room passes. That's at least 2 °C, 1 hPa, 2.5 m/s or 30°, and more between stations that are far apart.

**Real weather that can be withheld**
- A sensor that creeps within one tenth is stuck, like a barometer that takes six hours to rise from 1013.16 to 1013.22 hPa. So are cups in a true calm of six hours.
- The last one or two stations ahead of a front look like iced ones.
- Weather at one station alone looks like a bias, if it lasts most of the period.
- A set votes only on each sensor's latest reading, so an earlier fault that no set rejected counts as its past, unless it was impossible or a jump. A station that read -25 °C at 10:50, and a true -5 °C from 11:10, can't confirm a cold snap at noon by dropping to -14 °C. If it was needed, two neighbors at -20 °C are withheld.
- Sometimes either of two readings could be withheld, and a rejected one can tip the choice. With 0, -5, -20, -20 and -34 °C, the 0 and the -34 are withheld. If the 0 isn't sent, the -5 is withheld instead.

## What's proved
These hold for any reports and any list of stations. A *sound* reading is one that isn't impossible, stuck, calm or withheld as biased.

- **The model gets no impossible or stuck value.** A set has one row for each sensor, made from its own station's stored reports, and its CSV reads back as those rows. A row's value is the sensor's latest, rounded, and a rejected row has a reason in its place. Impossible, stuck and calm readings are found exactly by their rules, and hundredths change nothing.
- **A moving sensor isn't called stuck.** It never is at a value that it hasn't given before. Nor is it if it gave a different value within 1.5 of that in the last four hours, unless that one was impossible, calm or rejected for any reason but bias.
- **A rejected reading isn't evidence about a neighbor,** in a vote, in a test or in adjusting a pressure, though it can tip a choice of which to keep. A sound reading's verdict rests on exactly its panel, which is drawn from its station's 64 nearest neighbors. Unless a sensor is stuck, its jumps are found as if its biased values had been accepted, and its other rejected ones never sent.
- **A cold snap is accepted.** That holds for any *bloc* of sound readings, each of which agrees with two others of them among its station's eight nearest neighbors. No readings are voted out that would each be accepted if they were put back together.
- **Too few neighbors can't decide.** A sound reading is accepted exactly when two of its panel agree, and it's never voted out by fewer than three.
- **An outlier is rejected** if three neighbors in a bloc disagree with it, and at most one of any kind agrees, counting only as far as the bloc's eighth nearest member. It's also rejected if it has at most one supporter and three milder dissenters, unless it or another would then have to be put back. Any other outlier may be published as `disputed`. The vote always ends, but how soon isn't proved, and its search for a group to put back has no limit.
- **Tests and biases follow the rules above exactly,** from all of the station's stored tests of the period. A reading never leans if two of its panel are within half the room of it.
- **Only a station can send its reports.** A datagram is saved only if it's signed with the key of the station that it names. Any number from -1,000,000 to 1,000,000 with two decimals is read exactly.
- **What's stored stays as it is.** No change edits or removes a set, edits a report or a test, or takes back a rejection, and the store also checks that on every change. A report is kept for 16 hours, and while an overdue set could use it. A set's rejections and tests are saved along with it, and no test is dropped within the period.

The proofs are about calls that return, and they take the store's word for its tables. Indexes and sums are checked as the server runs.

## What's only tested
- **Distance and height.** The proofs share these formulas with the code, so a pressure's possible range is proved only as its formula has it.
- **Whether two readings agree.** The proofs only cover readings at one height. There, equal ones agree, and a thermometer that hasn't jumped agrees with one within 4 °C, but not with one that's over 9 °C away within the hour. A jump has looser bounds. Its extra room, and every limit for pressure and wind, are only tested.
- **Jumps.** Only tests check which changes are jumps, and which neighbors share them. The limits for a jump are proved only in finding spikes.
- **Choices in the vote.** Only tests check that the worst go first, and so which readings are withheld when there's a choice. That includes withholding one beside a tie though another then comes back, and judging the rest as if it hadn't been sent.
- **A set's details.** Tests check when the cutoffs and their windows are, and the CSV's header, places and details. They also check that a set marks no reading that it didn't reject, and uses every accepted temperature for its pressures.
- **Input and replies.** Tests check the rest of reading a datagram, the replies to stations and modelers, and the exit codes from 0 to 3. They also check how the list of stations is read, and that its errors quote no key.
- **Keeping the data.** Simulations check that acknowledged reports, sets and records survive crashes, power failures and a bad disk. Other tests check that records are cleared out as they age, and that an earlier release's reports keep their values and marks.

The scripts in test/ run the built server with 2,000 stations, through a cold front, steady errors and 200 disputes. slow/every_minute.sh sends 12 hours of a report each minute, which takes about 280 MB, and 4 to 6 seconds to restart and publish three sets. By hand, a set of random readings, or of votes that can't settle, took up to 2 seconds. The largest records, with a cutoff each minute for 48 hours, took about 200 MB, 6 seconds to start and 1.6 seconds for each set, during which reports wait. No real observations have been tried.

## Upgrading
Take a backup first if you may go back, since an earlier release may refuse the data once this one has opened it. Earlier releases also ignored unknown columns in the list of stations. Take those out, even an unnamed one that's left by a comma at the end of each line.

An earlier release's data opens, but it lacks whatever that release didn't record:
- If it kept no records, they begin empty.
- If it didn't mark its rejections, they count as their stations' past for 12 hours.
- If it didn't mark which values it withheld as biased, those stay out of their sensors' past. A wavering sensor that it called `stuck` stays so until it gives a new value.
- Its tests stay as they were recorded, so a backward vane isn't biased until its new ones outnumber its `level` ones by three to one.
