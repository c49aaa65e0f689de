# Notes

## Open questions about the spec
None.

## Rules that must always hold
Rules 1 to 11 and 15 are about the rounded readings, except for 7, which is about what the station sent.

1. An impossible value, or one from a sensor that has stopped moving, never reaches the model. Such a sensor is `stuck`, biased or not. A spike doesn't let such a sensor's value reach it, or count as evidence about a neighbor, wherever the spike falls between the cutoffs.
2. A rejected reading, biased or not, is never evidence for or against a neighbor, in its own set or a later one. It can only tip a choice between readings, where those that remain would outvote whichever was withheld.
3. A sharp change that enough neighbors confirm is accepted, however long its sensor has been biased, and even with a rejected reading beside it. A change is sharp if it's a jump, as defined below. A set never votes out readings that would each be accepted if they were put back together, among those that it keeps.
4. A station with too few neighbors is marked unchecked. It's neither passed as good nor voted out. It's never biased if it has fewer than three on the list, but stays biased for a time if they only fall silent.
5. Every rejection comes with its reason.
6. A published set never changes, whatever arrives late and however the server stops.
7. A report that was acknowledged isn't lost, and nobody but its station can send one.
8. A sensor isn't called stuck when its latest rounded value is one that it hasn't given before.
9. A reading never leans if two of the neighbors that it's tested against are within half the usual room of it.
10. A rejected reading, biased or not, never counts in another sensor's test.
11. Each published set's tests are recorded exactly once and never change, however the server stops and whatever arrives late.
12. No report is refused just for having two decimals.
13. A value that a set gives is its station's reading, rounded to the nearest tenth, and a half away from zero.
14. Every verdict and test is the same as if the stations had sent their rounded readings.
15. A tie between two readings never spares a worse one that the set's other readings outvote.

## Other rules that a user would notice
| | Temperature, °C | Pressure, hPa | Speed, m/s | Direction, ° |
|-|-|-|-|-|
| Possible | -60 to 45 | 900 to 1,090 at sea level | 0 to 75 | 0 to 360 |
| Stuck after | 4 h | 6 h | 6 h | 6 h |
| A jump is over | 3, and 6 an hour | 1.5, and 4 an hour | 8, and 6 an hour | never |
| Neighbors agree within | 4 | 2 | 5 | 60 |
| and for each 100 km | 3 | 4 | 3 | 30 |
| and for each 100 m of height | 0.5, or 3 if the higher is warmer | 0.5, or 2 if neither has an accepted temperature | 2 | 10 |
| and for each hour between them | 2 | 2 | 2 | 30 |

- These limits are for the rounded readings, and a detail quotes those. So 45.04 °C is possible, a speed of -0.04 is given as 0.0, and 0.05 °C is 2.1 above -1.95.
- A report is a repeat only if it has the same numbers, to the hundredth. After 1013.25, both 1013.26 and 1013.3 get `ERR conflict`.
- Being stuck also takes four equal rounded values in a row, within the last 12 hours. A true calm of six hours can't be told from iced cups, and is withheld too.
- A spike doesn't break that run, and isn't one of the four. It's an earlier, different value that's a jump from the last time before it that the sensor gave its latest value, even if a set rejected that one. So a direction never spikes, and a change too small for a jump still frees a sensor.
- That holds even for a spike that a set published, or that the neighbors confirmed. While a spike is its sensor's latest value, it's screened as any other.
- A jump is measured from the last three hours' values that were no jumps themselves, and weren't rejected except as `biased`. So the return from a spike isn't one, and a jump stays one until time could account for it.
- The past that a sensor's neighbors are told of is what it would be if its rejected values, biased or not, had never been sent. So a value that's a jump only from a withheld one is part of it, unless it's rejected too.
- Apart from its own test, later sets use a reading that was rejected for any reason but bias only to find that its own sensor is still stuck, and never that it has moved. So a sensor that wavers between values that are all rejected as outliers, or as stuck, may be called stuck.
- If a rejected reading falls in a second set's window, because the interval or the clock was changed, that set says `missing`.
- The first release didn't record its rejections, so for 12 hours after an upgrade from it, they still count as their stations' past. Going back to it takes a backup.
- A neighbor shares a jump if it has moved the same way, at least half as far, since an hour before the jump began. The extra room is half of the jump, and is only given if the two started from values that agree. So if its neighbors drop from -5 to -20 °C, a thermometer that drops to -34 °C is accepted.
- Temperature is adjusted by 6.5 °C a kilometer, and pressure by the barometric formula. Wind isn't adjusted.
- Only a station's 64 nearest neighbors can be heard, however many of them are silent. Distances are rounded to a kilometer, and ties go by the stations' ids.
- "Too few" counts a station's neighbors, and not those that confirm its sharp change. One that enough of them contradict is rejected.
- An unchecked reading keeps its value, and counts as a neighbor's evidence, since it wasn't rejected.
- If two readings are exactly as bad as each other, and each needs the other to be outvoted, both are published as `disputed`, with their values. Stations at -40, -20, -20 and 0 °C are such a case. The same goes for more than two.
- If two groups of readings could each be put back, but would crowd each other out, the stations' ids may decide which is.
- A calm is judged by the report's own speed, even if that's rejected. So cups that are stuck at 0 have their direction withheld as `calm`.
- The last one or two stations ahead of a front look just like iced ones, and may be withheld. Three faulty neighbors that agree with one another look just like a cold snap, and pass until they're found stuck.
- The usual room for a test is the table's, with nothing more or less for a neighbor's jump. A neighbor's jump that the set keeps counts in a test, as an unchecked reading does.
- A sensor's latest three tests are the latest three in the period, however old they are. A period that holds fewer than six cutoffs makes no sensor biased.
- An exempt sensor's tests count against it as soon as its exemption is taken away.
- A station's tests from before the period are only cleared out as it gets new ones. So lengthening the period may bring some back.
- `RECORD` goes by the period that the server has now. If a listed station has no tests, or there's no set yet, it gives just the header.
- If a sensor's latest reading is rejected, the set doesn't fall back on an earlier one.
- A set is published even if nobody reported. A new server begins with the latest cutoff that's due, and after an outage, the latest 48 missed cutoffs get their sets from the reports that had been saved.
- A report is kept for 16 hours, and for longer while a set that could use it is overdue. It's only cleared out by its own station's next report.
- After a pause, a report that's answered `OK late` may still get into its set, if that's overdue and hasn't been made yet.
- A datagram that doesn't begin with `OBS `, or has under 16 or over 512 bytes, gets no reply. Replies aren't signed.
