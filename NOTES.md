# Notes

## Open questions about the spec
- **May a contagious pet share a room?** The spec only blocks the stations that it used, so it may. Writing `all` under `avoids` gives it a room to itself.
- **Where is a pet before its first stage and after its last?** The spec only speaks of waiting between stages. We take the safer reading: it's in the salon from its arrival to its promised pickup, and needs a safe place for all of that time.
- **Does moving a pet take time?** We assume not. One pet may enter a station or a room in the minute that another leaves it, even if the two are incompatible.
- **Are there enough groomers?** The spec doesn't mention staff, so every station can be worked at once.

## Rules that must always hold
1. No two animals are ever in the same tub, dryer, table or kennel.
2. Two animals are never in the same room if either can't be near the other, whether they're being groomed or waiting.
3. After a contagious animal leaves a station, no other goes in until the whole sanitation time has passed.
4. A pet on the timetable gets its full bath, drying and table work, in that order, and has exactly one place to be from its arrival to its pickup.
5. No appointment goes missing: each is on the timetable, or is listed as left off with a true reason.
6. No appointment is left off if it would fit around the printed timetable.
