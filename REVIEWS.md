# Reviews

## 2027-01-07, of 00b1f92
One bug. Everything here was seen in the built server. Unless a case says otherwise, its stations are in one place at height 0, report on the hour, and have sent nothing else.

### Bug: a tie between two other stations lets the worst reading reach the model
**Input.** For one cutoff, a, b, c, d and e report -25.0, -20.0, -20.0, -15.0 and 40.0 °C.

**Right answer.** e is `rejected`, with no value. It's at least 55 °C from each of its four neighbors, nobody agrees with it, and no reading ties with it. SPEC.md has the worst removed before the borderline cases are reconsidered. README.md's step 4 puts one back only if those that remain don't contradict it, and all four remain. NOTES.md spares just the two readings that are exactly as bad as each other, which are a and d.

**What it did.** It published all five with their values, and counted e against the other four:

```
a,temperature,-25.0,unchecked,disputed,differs from b c d e
b,temperature,-20.0,unchecked,disputed,agrees with c; differs from a d e
c,temperature,-20.0,unchecked,disputed,agrees with b; differs from a d e
d,temperature,-15.0,unchecked,disputed,differs from a b c e
e,temperature,40.0,unchecked,disputed,differs from a b c d
```

It's the same if e is iced at 0.0, or has just jumped from -20.0 to 40.0. Wind speeds of 2, 8, 9, 15 and 70 m/s get the 70 published. But with a at -25.1 and e at 0.0, e is rejected. README.md does allow `disputed` when a vote never settles, but e's case is never in doubt. It takes an exact tie in a small group, so it's rare.

### For the owner to decide
These follow README.md or NOTES.md, or neither says. Each could hurt a user. The worst come first.

1. **Should an iced sensor go free whenever its hundredths flicker?** This is the other side of NOTES.md's open question, and the ticket asked for the rounded readings to be screened. From 02:00, a thermometer sends -5.00, -5.01, -5.00, -5.01, -5.02, -5.01, -5.03, -5.00, -4.99, -4.98, -5.01, -5.04 and -4.97. Each rounds to -5.0, yet it's published in six of the nine sets from 06:00. Three of these are `accepted` at 14:00, and get a sound neighbor at -17.0 rejected. If they send -5.0, they're `stuck` and the neighbor is kept.
2. **That exception can miss the barometer that it's meant for.** NOTES.md says that one which creeps from 1013.16 to 1013.22 in six hours isn't stuck. That holds if it reports hourly. If it reports every ten minutes, and so sends 1013.22 more than once, it's `stuck`.
3. **Should a `disputed` reading have a value?** Stations at -40, -20, -20 and 0 °C are all published.
4. **Should a biased sensor's jump be published when nobody can check it?** One that's `biased` at 14:00 jumps from -5.6 to 20.0 °C while its neighbors are silent. The 20.0 is published as `unconfirmed_jump`.
5. **Other stopped sensors that are published:**
   - A vane that's stuck at 90° sends 200° once, at 09:30. Its 90° is back in the sets from 10:00 to 15:00.
   - A thermometer flickers between -5.04 and -5.05, which round differently.
   - A thermometer reports -5.0 every six hours, or every three with one spike.
6. **Real weather that's withheld:**
   - The first two of five stations to drop from -5 to -20 °C are rejected as `jump`.
   - So are all three in README.md's case of a neighbor that read -25 °C at 10:50.
   - After six hours of true calm at all four stations, each speed is `stuck`.
7. **Is the room for a shared jump too wide?** If its neighbors drop from -5 to -20 °C, a thermometer that drops to -34 °C is `accepted`.
8. **Should an unknown column in the list stop the server?** One that's headed `Exempt` or `exempts`, or has a space after `exempt`, is ignored, and the sensors that it names are withheld as `biased`.

### What else was tried, and held
- 200 random networks of 4 to 30 stations, with hills, fronts, five kinds of fault, two decimals, and lost or shuffled reports. Every value, status, reason and record matched a model in Python. That was written after reading the code, so it could share its mistakes. The bug came from searching the model's vote.
- Odd numbers, times, signatures, datagram sizes, requests and lists of stations.
- 50 conflicting reports at once, 800 modelers at once, and a second server on the same port or, through a link, on the same data.
- The data folder replaced while in use, which gets `ERR down`, and each of its files cut short, changed or removed. The server either refused to start or gave the same sets. If only the journal's end is cut off, it logs that and starts without it.
- 2,000 stations with 15 hours of a report each minute, killed while catching up on 48 sets. It then finished in 21 s, in about 300 MB, and the sets were the same after another restart.

Data from earlier releases and a clock that's set wrong weren't tried.
