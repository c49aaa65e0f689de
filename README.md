# Weather observation screening

A server that collects weather stations' reports over UDP, and checks each reading against the station's own past and its neighbors. At each cutoff it freezes a set of observations, which modelers fetch over TCP. Faulty readings are withheld from the set, each with its reason, and real cold snaps are kept. It also keeps a record of each sensor against its neighbors, and withholds those that are steadily off.

## Trying it
Build it with `stet build`, and start it with a cutoff every ten seconds:

```sh
tmp/main --stations example-stations.csv --data data --udp 127.0.0.1:7400 --tcp 127.0.0.1:7400 \
  --interval 10s --wait 2s
```

Then, in bash, report a cold night on which one thermometer is wrong, and fetch the set:

```bash
cutoff=$(date -u +%FT%TZ -d @$(( $(date +%s) / 10 * 10 + 10 )))
report() {
  message="OBS $1 $cutoff $2 - - -"
  signature=$(printf %s "$message" | openssl dgst -sha256 -hmac "example-key-$1" -r | cut -c1-64)
  echo "$message $signature" > /dev/udp/127.0.0.1/7400
}
report kittila -34.0; report levi -27.5; report pokka 0.0; report sodankyla -33.1; report hanko -4.2
sleep 13
exec 3<> /dev/tcp/127.0.0.1/7400
echo "GET $cutoff" >&3
head -7 <&3 | tail -6 | cut -d, -f1,5,7-
```

```
station,quantity,value,status,reason,detail
hanko,temperature,-4.2,unchecked,few_neighbors,
kittila,temperature,-34.0,accepted,,agrees with levi sodankyla
levi,temperature,-27.5,accepted,,agrees with kittila sodankyla
pokka,temperature,,rejected,outlier,0.0 differs from levi kittila sodankyla
sodankyla,temperature,-33.1,accepted,,agrees with kittila levi
```

## Running it
There's a cutoff at each multiple of `--interval` in UTC (1h by default), and its set is frozen `--wait` later (10m by default, and at most 3h). Sets are kept in `--data` for good. `--record` is the period over which a sensor's bias is judged (24h by default, and from 10m to 48h).

The server trusts its clock, so keep that right. If it's set a day ahead and then put back, that day's sets have been frozen empty, and stay so.

The list of stations is read at startup, and may have up to 2,000. Heights are in meters. Give each station a random key of at least 16 characters, and keep the file secret. Anyone who can reach the TCP address can read the sets and the records.

Some sites really differ, such as a lighthouse in a warm sea. So the list may have a column `exempt`, with any of `temperature`, `pressure`, `wind_speed` and `wind_direction` between spaces. Those sensors are screened and tested like others, but are never biased. Any other word there stops the server.

So does any column but `id`, `latitude`, `longitude`, `height`, `key` and `exempt`, spelled exactly so. The exit code is 2, and the error gives the column's position. **Earlier releases ignored other columns, and such a list no longer opens.** Take them out before you upgrade, even an unnamed one that's left by a comma at the end of each line.

Data from an earlier release opens, with empty records if it kept none. If it didn't mark which values it withheld as biased, those stay out of their sensors' past, and a wavering sensor that it called `stuck` stays so until it gives a new value. Its tests stay as they were recorded, so a backward vane isn't biased until its new ones outnumber its `level` ones by three to one. An earlier release may refuse the data once this one has opened it, so take a backup first if you may go back.

## Sending reports
A report is one datagram:

    OBS STATION TIME TEMPERATURE PRESSURE SPEED DIRECTION SIGNATURE

The time is RFC 3339. The values are in °C, hPa at the station's own height, m/s and degrees, each with at most two decimals, or `-` if there's none. Zeros at the end make no difference, so 1013.2, 1013.20 and 1013.200 are the same, but 1013.255 is malformed. The signature is the HMAC-SHA-256, in hex and under the station's key, of all that comes before the last space, just as it's sent.

Send it again until a reply comes, and after `ERR down`. All replies but the last two go on with the station and the time.

| Reply | Meaning |
|-|-|
| `OK saved` | It's on disk, in time for its cutoff. |
| `OK late` | It missed its set, and only counts as the station's past. |
| `OK repeat` | The server already had it. |
| `ERR conflict` | The station has a different report from the same minute, which stands. |
| `ERR future`, `ERR expired` | It's over 5 minutes ahead of the server's clock, or over 16 hours old. |
| `ERR down` | The server couldn't save it, or can't tell. |
| `ERR denied` | The station isn't listed, or the signature is wrong. |
| `ERR malformed` | It can't be read. |

## Fetching sets
Send the line `GET latest`, or `GET` and a cutoff in RFC 3339. The reply is the line `OK CUTOFF SIZE` and then that many bytes of CSV. Otherwise it's `ERR no_set`, `ERR down`, `ERR busy` or `ERR malformed`, and the last two close the connection.

The columns are `station,latitude,longitude,height,quantity,time,value,status,reason,detail`. There's a row for each station and quantity, about its latest reading since the previous cutoff, and from at most an hour before this one. The detail is for people, and names the neighbors that were heard.

A `value` has one decimal. It's the reading rounded to the nearest tenth, and a half away from zero, so 1013.25 is given as 1013.3, -5.25 as -5.3 and -0.04 as 0.0.

| Status | Has a value | Reason |
|-|-|-|
| `accepted` | yes | none, or `confirmed_jump` |
| `unchecked` | yes | `disputed` if the vote never settled, and otherwise `unconfirmed_jump` or `few_neighbors` |
| `rejected` | no | `impossible`, `stuck`, `biased`, `jump`, `outlier`, or `calm` for a direction in under 2 m/s of wind |
| `missing` | no | none |

A set votes only on each sensor's latest reading. So a neighbor's earlier fault that no set rejected counts as its past, unless it was impossible or a jump, and can cost a real cold snap its confirmation. A station that read -25 °C at 10:50, and a true -5 °C from 11:10, can't confirm a cold snap at noon by dropping to -14 °C. If it was needed, two neighbors at -20 °C are withheld.

A spike can still free a stuck sensor in two cases, and it's then left to its neighbors:
- It takes the place of one of the four equal values that are needed. A station that reports at 02:50, 05:50, 08:50 and 11:50 has just four reports in any 12 hours, so one spike frees it for 12 hours, as one lost report does.
- It comes over three hours after the sensor last gave its stuck value, and no set rejects it, except as `biased`.

## Seeing a station's record
Send the line `RECORD STATION` to the same address. The reply is the line `OK STATION SIZE` and then that many bytes of CSV, with the station's tests from the set that `GET latest` gives, and from that set's period. They're oldest first, and then in a set's order of quantities. An unlisted station gets `ERR no_station`, and the connection stays open.

```
cutoff,quantity,lean,offset
2027-01-04T12:00:00.000Z,temperature,high,3.0
2027-01-04T12:00:00.000Z,wind_direction,level,-4.0
```

## How a reading is screened
Readings are screened and tested once they're rounded, so a verdict can be checked against the numbers in the sets. Hundredths can't tell ice from slow weather, so being stuck goes by the rounded readings too. That has two limits:
- A sound sensor that creeps within one tenth is withheld, as a barometer is that takes six hours to rise from 1013.16 to 1013.22 hPa.
- An iced one that flickers between two tenths, as between -5.04 and -5.05 °C, is left to its neighbors.

Each quantity is screened by itself, so an iced thermometer doesn't cost a station its pressure. But a direction is withheld whenever its report's speed shows a calm.

1. **Its own past.** An impossible or stuck reading is rejected at once. A sudden jump is noted. A value that was withheld as `biased` counts in that past as an accepted one does, so the sensor can jump from it, and it shows that the sensor has moved. Whatever else an earlier set rejected is left out, except in finding that the sensor is stuck. A sensor that jumps away from one value and comes straight back to it has only *spiked*, and is still stuck.
2. **Its record.** Any other reading from a biased sensor is rejected too, unless it's a jump, which may be a cold snap.
3. **Its neighbors.** It's compared, at sea level, with the eight nearest readings within 100 km that haven't been rejected. If two agree, it's accepted. Failing that, it's rejected if three disagree, and otherwise it's unchecked. A jump gets extra room from a neighbor that agreed before it and changed the same way. It gets only half the usual room from one that didn't change that way, and still reads as the station did before. A neighbor's rejected values, biased or not, never show how it changed.
4. **The worst go first.** The borderline readings are then heard again without them, and a removed one is put back if those that remain don't contradict it. So is any group of removed readings that would each be accepted if they were put back together.
5. **What's left in dispute.** Two readings that are exactly as bad as each other, and each need the other to be outvoted, are both published as `disputed`. They don't spare a worse one that three milder readings contradict, so with -25, -20, -20, -15 and 40 °C, the 40 is rejected. A reading is worse if it has no supporter where the other has one, and after that if its average gap from its neighbors is wider.

A vote can also fail to settle without a tie, as when withholding a reading would bring back others that clear it. It's then `disputed` too. With 12, 15, 9, 12, 3, 0, 6, 12, 12 and 0 °C in one place, that's the 6.

Sometimes either of two readings could be withheld, and those that remain would outvote whichever was. With 0, -5, -20, -20 and -34 °C, it's the -5 or the -34. A rejected reading can tip such a choice: the -34 is withheld there, but the -5 is if the 0 isn't sent.

NOTES.md has the thresholds.

## How a bias is found
Once a set's verdicts are final, it *tests* each reading that isn't impossible, stuck, calm or a jump, even one that it rejected. The test is against the eight nearest neighbors whose readings the set keeps, and takes at least three.

- A difference is the reading less the neighbor's, at sea level. For a direction it's the short way around, with clockwise positive and opposites at +180.
- The reading leans `high` if it's above at least three of them, and all but one at most, by over half of the usual room for that pair. `low` is the same, below. Otherwise it's `level`.
- A direction that's over 135° from a neighbor's counts as both above and below it, though it still has to be over half the room. A test that then leans both ways is `opposite`, and counts toward both a high bias and a low one.
- Its *offset* is the median difference, or the lower of two middle ones.

A set looks at the tests of the earlier sets whose cutoffs are at most the period before its own. A sensor is *biased* if the tests that lean one way:
- are at least six, and at least three quarters of its tests,
- include one from at least half the period before this cutoff,
- and include one of its latest three.

Its reading is then rejected, with a detail such as `high in 20 of 24 tests`, where the 20 include any opposite ones. If those are enough by themselves, as for a vane that's mounted backward, it's `opposite in 20 of 24 tests`. It's still tested, so a repaired sensor comes back by itself. A station with fewer than three neighbors on the list is never biased. One whose neighbors fall silent stays biased until its tests are too old.

This has its limits:
- A small bias passes. It has to be over half the room, which is at least 2 °C, 1 hPa, 2.5 m/s or 30°, and more between stations that are far apart.
- Real weather at one station alone, if it lasts most of the period, looks like a bias.

## What's proved, and what's tested
These are proved for any reports and any list of stations. A *sound* reading is one that isn't impossible, stuck, withheld as biased or a direction in a calm. Values are the rounded ones, unless they're said to be as sent. A sensor's past is just the 12 hours up to the cutoff.

**A sensor's own checks**
- The reading that's screened is the sensor's latest in the window, unless a set has already rejected it.
- It's `impossible` exactly when it's outside the range. Failing that, it's `calm` exactly when it's a direction in too little wind.
- Any other is `stuck` exactly when it ends a run of four or more equal values, which spans at least four hours for a thermometer, or six for the rest. Any different value breaks the run, unless it was a spike, impossible, calm or rejected for any reason but bias.
- It's never found stuck at a value that the sensor hasn't given before. Nor is it if the sensor gave a different rounded value within 1.5 of it in the last four hours, unless that was impossible, calm or rejected for any reason but bias.
- Unless it's stuck, whether it has jumped, and from where, is the same as if its sensor's biased values had been accepted, and its other rejected ones never sent.
- Its value, its past and what these checks find are the same as if its station had sent the rounded values. The vote and the tests are given nothing else of its reports.
- A neighbor's comparison with it, in the vote or in a test, is the same as if its sensor's rejected values, biased or not, had never been sent.

**The vote**
- A station's neighbors are exactly the other stations within 100 km, or the nearest 64, each once and nearest first.
- A sound reading's verdict rests on exactly its eight nearest neighbors whose readings the set keeps. Each opinion is the comparison of those two stations' readings. So a rejected reading is never among them, though it can tip a choice of which to keep.
- It's accepted exactly when two of them agree, and it's never voted out by fewer than three. So it's unchecked if its station has fewer than two neighbors, and isn't rejected if it has fewer than three.
- Sound readings *back one another* if each agrees with two more of them among its station's eight nearest neighbors. Such a group is accepted, whatever the other stations say. It may be a cold snap, or three sensors with the same fault.
- No readings are voted out that would each be accepted if they were put back together, among those that the set keeps.
- A sound reading is rejected if three neighbors in such a group disagree with it, and at most one neighbor of any kind agrees. Neighbors beyond the group's eight nearest members don't count.
- A sound reading that has at most one supporter, and three dissenters that are milder than it, is rejected, unless it or another would then have to be put back. So that holds beside a tie too.
- Equal readings at one height agree. At one height, a thermometer that hasn't jumped agrees with one within 4 °C, and not with one that's over 9 °C away within the hour.
- At one height and within the hour, a thermometer that has jumped agrees with one that's within 4 °C of its new value and over 9 °C from its old one. It agrees with one that's over 9 °C away only if that one had read within 9 °C of its old value.
- The vote always ends, settled or not. How soon isn't proved, and its search for a group to put back has no limit.

A bad reading isn't always withheld if the neighbors that disagree with it don't back one another. When their vote doesn't settle, it may be published as `disputed`, with its value, however far off it is. That takes too few milder dissenters, or a reading that would have to be put back without it.

**Tests and bias**
- Just the readings that aren't impossible, stuck, calm or a jump are tested, each against exactly its eight nearest neighbors whose readings the set keeps, if there are three. So a rejected reading, biased or not, never counts in another sensor's test.
- A test's lean and offset are exactly as described above, by the same gap and usual room as in the vote. A reading never leans if two of those neighbors are within half the room of it.
- A sensor is found biased exactly by the rule above, from all of its own station's stored tests of the period. So it never is without a lean that's half the period old, nor while its latest three tests are level.
- Its reading is then rejected as `biased`, unless it's impossible, stuck, calm or a jump, the sensor is exempt or its station has fewer than three neighbors on the list. No other reading is.

**The set**
- It's made from each station's own stored reports of the 12 hours up to the cutoff, all of them and in order.
- It has one row for each station and quantity, with that sensor's time, value, verdict and reason. Only an accepted or unchecked row has a value, so that's never impossible, or stuck by the rule above. It's the sensor's latest value as sent, rounded to the nearest tenth, and a half away from zero.
- Only temperatures that the set accepts are used to adjust its pressures.
- What's saved is CSV that reads back as those rows, and each reading that it rejects is marked in the same change. Just those that it withholds as biased are marked as such. That change records the set's tests and no others, and drops none from its period.

**The server**
- Any number from -1,000,000 to 1,000,000 that's written with two decimals, as in -5.24, is read as exactly that value.
- A datagram is saved only if it has the HMAC of its text under the key that's held for the station it names.
- No change to the store edits or removes a published set, edits a report, takes back a rejection or its mark as biased, or drops a report that's under 16 hours old. Those are also checked on every change.
- No change edits a test, or records one except along with its set. That's checked on every change too.
- A new report clears out none that an overdue set could use.

The proofs are about calls that return, and they take the store's word for its tables. Indexes and sums are checked as it runs.

The rest is only tested:
- The formulas for distance and for height, which the claims share with the code. So the possible range of a pressure is proved only as that formula has it.
- Whether two readings agree, beyond the cases above. That includes every limit for pressure and wind, and how much extra room a shared jump gets.
- Which changes are jumps, for a biased sensor or any other, and which neighbors share them. The limits for a jump are proved only in finding spikes.
- That the worst readings go first, and so which are withheld when there's a choice. That includes withholding one beside a tie though another then comes back, and judging the rest as if it hadn't been sent.
- That a set marks no reading that it didn't reject, and that every accepted temperature is used for the pressures.
- That the values and marks of an earlier release's reports are kept as they're upgraded.
- The rest of reading a datagram's fields, reading the list of stations, that an error in that list quotes no key, and the CSV's header, places and details.
- The reply to `RECORD`, and that old tests are cleared out.
- When the cutoffs and their windows are, the replies to stations and modelers, and that acknowledged reports, fetched sets and their tests survive crashes, power failures and a bad disk.

test/cold_front.py sends a cold front and six kinds of fault through the built server, with 2,000 stations, half of which send two decimals. slow/every_minute.sh does so with 12 hours of a report each minute, which takes about 280 MB, and 4 to 6 seconds to restart and publish three sets. test/steady_errors.py gives a ninth of 2,000 stations a steady error, ends with a cold snap, and checks two sets and every record. test/disputes.py puts 2,000 stations in 200 towns that are all in dispute. By hand, a set from 2,000 stations that read at random, or in votes that can't settle, took up to 2 seconds. The largest records, with a cutoff each minute for 48 hours at 2,000 stations, were tried once by hand. They took about 200 MB, 6 seconds to start and 1.6 seconds for each set, during which reports wait. No real observations have been tried.
