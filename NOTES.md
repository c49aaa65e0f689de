# Notes

## Open questions about the spec
None.

## Rules that must always hold
1. An impossible value, or one from a sensor that has stopped moving, never reaches the model. Such a sensor is `stuck`, biased or not. A spike doesn't let its value reach the model, or count as evidence about a neighbor, wherever the spike falls between the cutoffs. The exceptions are the first three under "Faults that can reach the model" in README.md.
2. A sensor isn't called stuck when its latest value is one that it hasn't given before.
3. A rejected reading, biased or not, is never evidence for or against a neighbor, in a vote or in a test, in its own set or a later one. It can only tip a choice between readings, where those that remain would outvote whichever was withheld.
4. A jump that enough neighbors confirm is accepted, however long its sensor has been biased, and even with a rejected reading beside it. A set never votes out readings that would each be accepted if they were put back together, among those that it keeps.
5. A tie between two readings never shields a worse one that the set's other readings outvote. The exceptions are under "An outlier is rejected" in README.md.
6. A station with too few neighbors is marked unchecked. It's neither passed as good nor voted out. It's never biased if it has fewer than three on the list, but stays biased for a time if they only fall silent.
7. A reading never leans if two of the neighbors that it's tested against are within half the usual room of it.
8. Every rejection comes with its reason.
9. A published set never changes, and its tests are recorded exactly once and never change, whatever arrives late and however the server stops.
10. A report that was acknowledged isn't lost, and nobody but its station can send one.
11. No report is refused just for having two decimals. A set gives each value rounded to the nearest tenth, and a half away from zero, and every verdict and test is the same as if the stations had sent those rounded values.

## Other rules that a user would notice
**A sensor's own past**
- A spike is an earlier, different value that's a jump from the last time before it that the sensor gave its latest value, even if a set rejected that one. So a direction never spikes, and a change too small for a jump frees a stuck sensor.
- A value is a spike even if a set published it, or the neighbors confirmed it. While it's its sensor's latest value, it's screened as any other.
- A sensor that wavers between values that are all rejected as outliers, or as stuck, may be called stuck.
- A jump is only measured from values that were no jumps themselves. So the return from a spike isn't one, and a jump stays one until time could account for it.
- The past that a sensor's neighbors are told of is what it would be if its rejected values, biased or not, had never been sent. So a value that's a jump only from a withheld one is part of it, unless it's rejected too.
- A calm is judged by the report's own speed, even if that's rejected, unless it's negative. So cups that are stuck at 0 have their direction withheld as `calm`.

**The vote**
- Only a station's 64 nearest neighbors can be heard, however many of them are silent. Distances are rounded to a kilometer, and ties go by the stations' ids.
- "Too few" counts a station's neighbors, and not those that confirm its jump. A jump that enough of them contradict is rejected.
- If two groups of readings could each be put back, but would crowd each other out, the stations' ids may decide which is.

**Tests and records**
- A neighbor's jump that the set keeps counts in a test, with just the usual room.
- A sensor's latest three tests are the latest three in the period, however old they are. A period that holds fewer than six cutoffs makes no sensor biased.
- An exempt sensor's tests count against it as soon as its exemption is taken away.
- A station's tests from before the period are only cleared out as it gets new ones. So lengthening the period may bring some back.
- `RECORD` goes by the period that the server has now. If a listed station has no tests, or there's no set yet, it gives just the header.

**Sets and reports**
- If a sensor's latest reading is rejected, the set doesn't fall back on an earlier one. If that reading falls in a second set's window, because the interval or the clock was changed, that set says `missing`.
- A set is published even if nobody reported. A new server begins with the latest cutoff that's due, and after an outage, the latest 48 missed cutoffs get their sets from the reports that had been saved.
- After a pause, a report that's answered `OK late` may still get into its set, if that's overdue and hasn't been made yet.
- An old report is only cleared out by its own station's next one.
