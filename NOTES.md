# Notes

## Open questions about the spec
- **What does "too few" count?** It could be the neighbors that a station has, or those that confirm its sharp change. We took the first. A sharp change that enough neighbors contradict is rejected, and one that too few can speak to is marked unchecked.
- **Should the model be given unchecked readings?** The spec only withholds faulty ones, so an unchecked reading is published with its value and its mark, and the modelers choose.
- **Does a rejection cast doubt on the readings just before it?** A set judges only each sensor's latest reading, and we took "a rejected reading" to mean just that one. So if a station reports more often than the cutoffs, a faulty value between two of them is never rejected, and still counts as its past unless it's impossible or a jump.
- **The spec gives no thresholds.** Ours are guesses for Finland's climate, and a meteorologist should review them.

## Rules that must always hold
1. An impossible value, or one from a sensor that has stopped moving, never reaches the model.
2. A rejected reading is never used as evidence against a neighbor, in its own set or a later one.
3. A sharp change that enough neighbors confirm is accepted.
4. A station with too few neighbors is marked unchecked. It's neither passed as good nor voted out.
5. Every rejection comes with its reason.
6. A published set never changes, whatever arrives late and however the server stops.
7. A report that was acknowledged isn't lost, and nobody but its station can send one.

## Other rules that a user would notice
| | Temperature, °C | Pressure, hPa | Speed, m/s | Direction, ° |
|-|-|-|-|-|
| Possible | -60 to 45 | 900 to 1,090 at sea level | 0 to 75 | 0 to 360 |
| Stuck after | 4 h | 6 h | 6 h | 6 h |
| A jump is over | 3, and 6 an hour | 1.5, and 4 an hour | 8, and 6 an hour | never |
| Neighbors agree within | 4 | 2 | 5 | 60 |
| and for each 100 km | 3 | 4 | 3 | 30 |
| and for each 100 m of height | 0.5, or 3 if the higher is warmer | 0.5, or 2 if neither has an accepted temperature | 2 | 10 |
| and for each hour between them | 2 | 2 | 2 | 30 |

- Being stuck also takes four equal values in a row, within the last 12 hours. A true calm of six hours can't be told from iced cups, and is withheld too.
- A jump is measured from the last three hours' values that weren't rejected and weren't jumps themselves. So the return from a spike isn't one, and a jump stays one until time could account for it.
- Later sets use a rejected reading only to tell whether its own sensor is stuck. If it falls in a second set's window, because the interval or the clock was changed, that set says `missing`.
- The first release didn't record its rejections, so for 12 hours after an upgrade from it, they still count as their stations' past. Going back to it takes a backup.
- A neighbor shares a jump if it has moved the same way, at least half as far, since an hour before the jump began. The extra room is half of the jump.
- Temperature is adjusted by 6.5 °C a kilometer, and pressure by the barometric formula. Wind isn't adjusted.
- Only a station's 64 nearest neighbors can be heard, however many of them are silent.
- An unchecked reading counts as a neighbor's evidence, since it wasn't rejected.
- The last one or two stations ahead of a front look just like iced ones, and may be withheld. Three faulty neighbors that agree with one another look just like a cold snap, and pass until they're found stuck.
- If a sensor's latest reading is rejected, the set doesn't fall back on an earlier one.
- A set is published even if nobody reported. A new server begins with the latest cutoff that's due, and after an outage, the latest 48 missed cutoffs get their sets from the reports that had been saved.
- A report is kept for 16 hours, and for longer while a set that could use it is overdue.
- A datagram that doesn't begin with `OBS `, or has under 16 or over 512 bytes, gets no reply. Replies aren't signed.
