# Notes

## Open questions about the spec
- **What does "too few" count?** It could be the neighbors that a station has, or those that confirm its sharp change. We took the first. A sharp change that enough neighbors contradict is rejected, and one that too few can speak to is marked unchecked.
- **Should the model be given unchecked readings?** The spec only withholds faulty ones, so an unchecked reading is published with its value and its mark, and the modelers choose.
- **Should the values between two cutoffs be judged too?** A set judges only each sensor's latest reading, and we took "a rejected reading" to mean just that one. So if a station reports more often than the cutoffs, its other faulty values are never rejected. Screening every report would close both of these gaps, but costs a vote for each round of reports, and makes rejections that no set shows.
  - They count as its past, unless they're impossible or jumps. A station that read -25 °C at 10:50, and a true -5 °C from 11:10, can't confirm a cold snap at noon by dropping to -14 °C. If it was needed, two neighbors at -20 °C are withheld.
  - One spike between cutoffs counts as movement, so an iced thermometer isn't found stuck for another four hours. Its neighbors can still outvote it.
- **Should a disputed reading be withheld?** If two readings are exactly as bad as each other, and each needs the other to be outvoted, both are published as `disputed`, with their values. Stations at -40, -20, -20 and 0 °C are such a case. Rejecting both would use a rejected reading as evidence, and rejecting one would be arbitrary. They could be published without values.
- **Should iced cups cost a station its wind direction?** A calm is judged by the report's own speed, even if that's rejected. So cups that are stuck at 0 have a good direction withheld as `calm`. We kept that, since the vane may be iced too. It could be left to the neighbors.
- **Should the server trust its clock?** If the clock is set a day ahead and then put right, that day's sets have been frozen empty, and stay so. It could wait for the operator after a leap, but couldn't then catch up by itself after an outage.
- **The spec gives no thresholds.** Ours are guesses for Finland's climate, and a meteorologist should review them. The loosest is the room for a shared jump: if its neighbors drop from -5 to -20 °C, a thermometer that drops to -34 °C is accepted.

## Rules that must always hold
1. An impossible value, or one from a sensor that has stopped moving, never reaches the model.
2. A rejected reading is never used as evidence against a neighbor, in its own set or a later one.
3. A sharp change that enough neighbors confirm is accepted.
4. A station with too few neighbors is marked unchecked. It's neither passed as good nor voted out.
5. Every rejection comes with its reason.
6. A published set never changes, whatever arrives late and however the server stops.
7. A report that was acknowledged isn't lost, and nobody but its station can send one.

## Other rules that a user would notice
| | Temperature, °C | Pressure, hPa | Speed, m/s | Direction, ° |
|-|-|-|-|-|
| Possible | -60 to 45 | 900 to 1,090 at sea level | 0 to 75 | 0 to 360 |
| Stuck after | 4 h | 6 h | 6 h | 6 h |
| A jump is over | 3, and 6 an hour | 1.5, and 4 an hour | 8, and 6 an hour | never |
| Neighbors agree within | 4 | 2 | 5 | 60 |
| and for each 100 km | 3 | 4 | 3 | 30 |
| and for each 100 m of height | 0.5, or 3 if the higher is warmer | 0.5, or 2 if neither has an accepted temperature | 2 | 10 |
| and for each hour between them | 2 | 2 | 2 | 30 |

- Being stuck also takes four equal values in a row, within the last 12 hours. A true calm of six hours can't be told from iced cups, and is withheld too.
- A jump is measured from the last three hours' values that weren't rejected and weren't jumps themselves. So the return from a spike isn't one, and a jump stays one until time could account for it.
- Later sets use a rejected reading only to find that its own sensor is still stuck, and never that it has moved. If it falls in a second set's window, because the interval or the clock was changed, that set says `missing`.
- The first release didn't record its rejections, so for 12 hours after an upgrade from it, they still count as their stations' past. Going back to it takes a backup.
- A neighbor shares a jump if it has moved the same way, at least half as far, since an hour before the jump began. The extra room is half of the jump, and is only given if the two started from values that agree.
- Temperature is adjusted by 6.5 °C a kilometer, and pressure by the barometric formula. Wind isn't adjusted.
- Only a station's 64 nearest neighbors can be heard, however many of them are silent. Distances are rounded to a kilometer, and ties go by the stations' ids.
- An unchecked reading counts as a neighbor's evidence, since it wasn't rejected.
- The last one or two stations ahead of a front look just like iced ones, and may be withheld. Three faulty neighbors that agree with one another look just like a cold snap, and pass until they're found stuck.
- If a sensor's latest reading is rejected, the set doesn't fall back on an earlier one.
- A set is published even if nobody reported. A new server begins with the latest cutoff that's due, and after an outage, the latest 48 missed cutoffs get their sets from the reports that had been saved.
- A report is kept for 16 hours, and for longer while a set that could use it is overdue. It's only cleared out by its own station's next report.
- After a pause, a report that's answered `OK late` may still get into its set, if that's overdue and hasn't been made yet.
- A datagram that doesn't begin with `OBS `, or has under 16 or over 512 bytes, gets no reply. Replies aren't signed.
