# Weather observation screening

A server that collects weather stations' reports over UDP, and checks each reading against the station's own past and its neighbors. At each cutoff it freezes a set of observations, which modelers fetch over TCP. Faulty readings are withheld from the set, each with its reason, and real cold snaps are kept.

## Trying it
Build it with `stet build`, and start it with a cutoff every ten seconds:

```sh
tmp/main --stations example-stations.csv --data data --udp 127.0.0.1:7400 --tcp 127.0.0.1:7400 \
  --interval 10s --wait 2s
```

Then, in bash, report a cold night on which one thermometer is wrong, and fetch the set:

```bash
cutoff=$(date -u +%FT%TZ -d @$(( $(date +%s) / 10 * 10 + 10 )))
report() {
  message="OBS $1 $cutoff $2 - - -"
  signature=$(printf %s "$message" | openssl dgst -sha256 -hmac "example-key-$1" -r | cut -c1-64)
  echo "$message $signature" > /dev/udp/127.0.0.1/7400
}
report kittila -34.0; report levi -27.5; report pokka 0.0; report sodankyla -33.1; report hanko -4.2
sleep 13
exec 3<> /dev/tcp/127.0.0.1/7400
echo "GET $cutoff" >&3
head -7 <&3 | tail -6 | cut -d, -f1,5,7-
```

```
station,quantity,value,status,reason,detail
hanko,temperature,-4.2,unchecked,few_neighbors,
kittila,temperature,-34.0,accepted,,agrees with levi sodankyla
levi,temperature,-27.5,accepted,,agrees with kittila sodankyla
pokka,temperature,,rejected,outlier,0.0 differs from levi kittila sodankyla
sodankyla,temperature,-33.1,accepted,,agrees with kittila levi
```

## Running it
There's a cutoff at each multiple of `--interval` in UTC (1h by default), and its set is frozen `--wait` later (10m by default, and at most 3h). Sets are kept in `--data` for good.

The list of stations is read at startup, and may have up to 2,000. Heights are in meters. Give each station a random key of at least 16 characters, and keep the file secret. Anyone who can reach the TCP address can read the sets.

## Sending reports
A report is one datagram:

    OBS STATION TIME TEMPERATURE PRESSURE SPEED DIRECTION SIGNATURE

The time is RFC 3339. The values are in °C, hPa at the station's own height, m/s and degrees, each with at most one decimal, or `-` if there's none. The signature is the HMAC-SHA-256, in hex and under the station's key, of all that comes before the last space.

Send it again until a reply comes, and after `ERR down`. All replies but the last two go on with the station and the time.

| Reply | Meaning |
|-|-|
| `OK saved` | It's on disk, in time for its cutoff. |
| `OK late` | It missed its set, and only counts as the station's past. |
| `OK repeat` | The server already had it. |
| `ERR conflict` | The station has a different report from the same minute, which stands. |
| `ERR future`, `ERR expired` | It's over 5 minutes ahead of the server's clock, or over 16 hours old. |
| `ERR down` | The server couldn't save it, or can't tell. |
| `ERR denied` | The station isn't listed, or the signature is wrong. |
| `ERR malformed` | It can't be read. |

## Fetching sets
Send the line `GET latest`, or `GET` and a cutoff in RFC 3339. The reply is the line `OK CUTOFF SIZE` and then that many bytes of CSV. Otherwise it's `ERR no_set`, `ERR down`, `ERR busy` or `ERR malformed`, and the last two close the connection.

The columns are `station,latitude,longitude,height,quantity,time,value,status,reason,detail`. There's a row for each station and quantity, about its latest reading since the previous cutoff, and from at most an hour before this one. The detail is for people, and names the neighbors that were heard.

| Status | Has a value | Reason |
|-|-|-|
| `accepted` | yes | none, or `confirmed_jump` |
| `unchecked` | yes | `few_neighbors`, `unconfirmed_jump`, or `disputed` if the vote never settled |
| `rejected` | no | `impossible`, `stuck`, `jump`, `outlier`, or `calm` for a direction in under 2 m/s of wind |
| `missing` | no | none |

## How a reading is screened
Each quantity is screened by itself, so an iced thermometer doesn't cost a station its pressure.

1. **Its own past.** An impossible or stuck reading is rejected at once. A sudden jump is noted.
2. **Its neighbors.** It's compared, at sea level, with the eight nearest readings within 100 km that haven't been rejected. If two agree, it's accepted. Failing that, it's rejected if three disagree, and otherwise it's unchecked. A jump gets extra room from a neighbor that changed the same way, and only half the usual room from one that didn't.
3. **The worst go first.** The borderline readings are then heard again without them, and a removed one is put back if those that remain don't contradict it.

NOTES.md has the thresholds.

## What's proved, and what's tested
These are proved of the screening, for any readings and any network:
- A rejected reading is never among the neighbors that a verdict rests on.
- A reading is accepted exactly when two of those neighbors agree, and it's never voted out by fewer than three.
- A cold snap is accepted whatever the other stations say, if each of its readings passes its own checks, and agrees with two more of them among its station's eight nearest neighbors.
- A reading that passes its own checks is unchecked if its station has fewer than two neighbors, and isn't rejected if it has fewer than three.
- A value outside the possible range is found, and a reading that's found impossible or stuck is rejected.
- The entry for a rejected reading has a reason and no value.
- The vote always ends.

These are proved of the server:
- A datagram is saved only if the signature check passed for the station that it names.
- No change to the store edits or removes a published set. That's also checked on every change.

The rest is only tested. That includes who is whose neighbor, the adjustment for height and whether two readings agree, finding stuck sensors and jumps, that a contradicted reading does get removed, passing only accepted temperatures to the pressure check, the signature check itself, writing the CSV, the timing of cutoffs, and that acknowledged reports and fetched sets survive crashes, power failures and a bad disk. Indexes and sums are checked as it runs.

test/cold_front.py sends a cold front and six kinds of fault through the built server, with 2,000 stations. slow/every_minute.sh does so with 12 hours of a report each minute, which takes about 200 MB, and 5 seconds to restart and publish three sets. No real observations have been tried.
