# Notes

## Open questions about the spec
- **What does "too few" count?** It could be the neighbors that a station has, or those that confirm its sharp change. We took the first. A sharp change that enough neighbors contradict is rejected, and one that too few can speak to is marked unchecked.
- **Should the model be given unchecked readings?** The spec only withholds faulty ones, so an unchecked reading is published with its value and its mark, and the modelers choose.
- **The spec gives no thresholds.** Ours are guesses for Finland's climate, and a meteorologist should review them.

## Rules that must always hold
1. An impossible value, or one from a sensor that has stopped moving, never reaches the model.
2. A rejected reading is never used as evidence against a neighbor.
3. A sharp change that enough neighbors confirm is accepted.
4. A station with too few neighbors is marked unchecked. It's neither passed as good nor voted out.
5. Every rejection comes with its reason.
6. A published set never changes, whatever arrives late and however the server stops.
7. A report that was acknowledged isn't lost, and nobody but its station can send one.
