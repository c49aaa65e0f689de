# Reviews

## 2027-01-07, of 00b1f92
One bug. Everything here was seen in the built server. Unless a case says otherwise, its stations are in one place at height 0, report on the hour, and have sent nothing else.

### Bug: a tie between two other stations lets the worst reading reach the model
**Input.** For one cutoff, a, b, c, d and e report -25.0, -20.0, -20.0, -15.0 and 40.0 °C.

**Right answer.** e is `rejected`, with no value. It's at least 55 °C from each of its four neighbors, nobody agrees with it, and no reading ties with it. SPEC.md has the worst removed before the borderline cases are reconsidered. README.md's step 4 puts one back only if those that remain don't contradict it, and all four remain. NOTES.md spares just the two readings that are exactly as bad as each other, which are a and d.

**What it did.** It published all five with their values, and counted e against the other four:

```
a,temperature,-25.0,unchecked,disputed,differs from b c d e
b,temperature,-20.0,unchecked,disputed,agrees with c; differs from a d e
c,temperature,-20.0,unchecked,disputed,agrees with b; differs from a d e
d,temperature,-15.0,unchecked,disputed,differs from a b c e
e,temperature,40.0,unchecked,disputed,differs from a b c d
```

It's the same if e is iced at 0.0, or has just jumped from -20.0 to 40.0. Wind speeds of 2, 8, 9, 15 and 70 m/s get the 70 published. But with a at -25.1 and e at 0.0, e is rejected. README.md does allow `disputed` when a vote never settles, but e's case is never in doubt. It takes an exact tie in a small group, so it's rare.

### For the owner to decide
These follow README.md or NOTES.md, or neither says. Each could hurt a user. The worst come first.

1. **Should an iced sensor go free whenever its hundredths flicker?** This is the other side of NOTES.md's open question, and the ticket asked for the rounded readings to be screened. From 02:00, a thermometer sends -5.00, -5.01, -5.00, -5.01, -5.02, -5.01, -5.03, -5.00, -4.99, -4.98, -5.01, -5.04 and -4.97. Each rounds to -5.0, yet it's published in six of the nine sets from 06:00. Three of these are `accepted` at 14:00, and get a sound neighbor at -17.0 rejected. If they send -5.0, they're `stuck` and the neighbor is kept.
2. **That exception can miss the barometer that it's meant for.** NOTES.md says that one which creeps from 1013.16 to 1013.22 in six hours isn't stuck. That holds if it reports hourly. If it reports every ten minutes, and so sends 1013.22 more than once, it's `stuck`.
3. **Should a `disputed` reading have a value?** Stations at -40, -20, -20 and 0 °C are all published.
4. **Should a biased sensor's jump be published when nobody can check it?** One that's `biased` at 14:00 jumps from -5.6 to 20.0 °C while its neighbors are silent. The 20.0 is published as `unconfirmed_jump`.
5. **Other stopped sensors that are published:**
   - A vane that's stuck at 90° sends 200° once, at 09:30. Its 90° is back in the sets from 10:00 to 15:00.
   - A thermometer flickers between -5.04 and -5.05, which round differently.
   - A thermometer reports -5.0 every six hours, or every three with one spike.
6. **Real weather that's withheld:**
   - The first two of five stations to drop from -5 to -20 °C are rejected as `jump`.
   - So are all three in README.md's case of a neighbor that read -25 °C at 10:50.
   - After six hours of true calm at all four stations, each speed is `stuck`.
7. **Is the room for a shared jump too wide?** If its neighbors drop from -5 to -20 °C, a thermometer that drops to -34 °C is `accepted`.
8. **Should an unknown column in the list stop the server?** One that's headed `Exempt` or `exempts`, or has a space after `exempt`, is ignored, and the sensors that it names are withheld as `biased`.

### What else was tried, and held
- 200 random networks of 4 to 30 stations, with hills, fronts, five kinds of fault, two decimals, and lost or shuffled reports. Every value, status, reason and record matched a model in Python. That was written after reading the code, so it could share its mistakes. The bug came from searching the model's vote.
- Odd numbers, times, signatures, datagram sizes, requests and lists of stations.
- 50 conflicting reports at once, 800 modelers at once, and a second server on the same port or, through a link, on the same data.
- The data folder replaced while in use, which gets `ERR down`, and each of its files cut short, changed or removed. The server either refused to start or gave the same sets. If only the journal's end is cut off, it logs that and starts without it.
- 2,000 stations with 15 hours of a report each minute, killed while catching up on 48 sets. It then finished in 21 s, in about 300 MB, and the sets were the same after another restart.

Data from earlier releases and a clock that's set wrong weren't tried.

## 2027-01-07, of a82b01d
A second look, at what the review above left out. One new bug, which was seen in the built server. The stations are as above, unless a case says otherwise.

### Bug: a rejected reading still counts against its neighbors, and can cost them a cold snap
**Input.** Ten stations report these temperatures. a has just iced over.

| | a | b | c to g | h, i and j |
|-|-|-|-|-|
| 11:00 | -1.0 | -4.0 | -5.0 | -5.0 |
| Noon | 0.0 | -4.0 | -5.0 | -20.0 |

**Right answer.** At noon a is rejected, and h, i and j are `accepted`, `confirmed_jump`. Without a, each of the three has the other two among its eight nearest. SPEC.md says that a rejected reading is never used as evidence against a neighbor, and that a sharp change which enough neighbors confirm is accepted. Those are NOTES.md's rules 2 and 3.

**What it did.** It rejected a, and withheld the whole cold snap too. No detail shows that a had a part in that:

```
a,temperature,,rejected,outlier,0.0 agrees with b; differs from c d e f g
h,temperature,,rejected,jump,-20.0 jumped from -5.0; differs from b c d e f g
i,temperature,,rejected,jump,-20.0 jumped from -5.0; differs from b c d e f g
j,temperature,,rejected,jump,-20.0 jumped from -5.0; differs from b c d e f g
```

All three are `accepted`, `confirmed_jump`, if a sends nothing at noon, or sends 40.0, or -20.0. With 40.0 the set rejects a just as it does with 0.0, so their verdicts depend on the value of a rejected reading. It's the same with the stations 2 km apart on a line, in the order h b c d a e f g i j.

**A smaller case,** with no jump. For one cutoff, a to e report 0.0, -5.0, -20.0, -20.0 and -34.0. The set rejects a and e, and publishes b's -5.0. If a sends nothing, it rejects b and publishes e's -34.0. The two sets should agree about b and e, since a is rejected.

Neither case has a tie or a `disputed` row, as the first review's bug does. The claims allow both, since they say whose opinions a final verdict lists, and don't say that a rejected reading leaves it unchanged. It's rare. In 40 random networks of 2,000 stations, with fronts or patches of cold, taking away the 1,444 iced readings that were rejected changed no other status.

### For the owner to decide
These follow README.md or NOTES.md, or neither says. The worst come first.

1. **Should a vane that's mounted backward be found biased?** One reads 20°, with neighbors at 190°, 195°, 205° and 210°, and all veer by 3° an hour. Its differences fall on both sides of 180°, so 15 hours of tests are all `level`, with an offset of -170.0. It's rejected as an `outlier` until two neighbors fall silent, and is then published. One that's turned by just 90° is `biased`, and stays withheld.
2. **Should a report that's stamped just after the hour wait for the next set?** Six stations read -9 °C at 11:00, and a, b and c drop to -22 °C at noon. If a stamps its reports two seconds after the hour, the noon set accepts its hour-old -9.0, and rejects b and c as `jump`. That's so although a's -22 arrived in time for the wait.
3. **Should the second of two faults get through in a small group?** Four stations read -20 °C, and then a jumps to 40.0 and b to 0.0. a is rejected, which leaves b just two dissenters. Its 0.0 is published as `unconfirmed_jump`.
4. **Should hours without evidence count toward `stuck`?**
   - A barometer sends 1000.0 at 06:00, is off the air while the pressure rises by 5 hPa and falls back, and sends 1000.0 at 11:58, 11:59 and noon. It's `stuck`, though its neighbors read the same.
   - Four vanes read 270° at 04:00 and 05:00, swing around in a calm, and read 270° at 11:00 and noon. All four are `stuck`.
5. **Should a restarted server be deaf until it has caught up?** With 2,000 stations, 12 hours of a report each minute, `--interval 1m` and 48 missed cutoffs, it answered no station for 85 s. The sets that fell due meanwhile were frozen before it heard the reports that were sent for them.
6. **Should modelers that don't read be limited?** With a set of 3 MB, 600 connections that asked for it and read nothing took the server to 1.3 GB. It went on answering. Anyone who can reach the TCP address can do that.

### What else was tried, and held
- Data from four earlier releases (d51e36d, 52f097e, e65e4ed and faa98d6), each stopped both cleanly and by a kill, with 40 stations and 15 hours of reports. It opened, its sets stayed the same, and resent reports got `OK repeat`. For the last two, which kept records, all sets and records matched a run of today's program alone. Going back was refused with exit code 4, and did the data no harm.
- A restart with the clock at 1970, or from 10 days behind to 10 years ahead, which was then put right. This was in the simulation, and not the built server. The earlier set and record stayed the same, and the next set had the saved reports. The exception is the one that README.md gives: with the clock 15 hours ahead, that set had been frozen early.
- Restarts with other values of `--interval`, `--wait` and `--record`. No published set changed.
- A disk that refused writes across two cutoffs, and then mended. Reports got `ERR down`, and the missed sets were then made, with the report that had been acknowledged.
- Forty requests at once on a half-closed connection, a bad request behind a good one, and a modeler that took 99 s to read a set.
- Stations on fells above a valley, with a fault at either height.
