# Reviews

## 2027-01-09, at d881e4f
**No bug was found.**

### What was tried
All of it was against the built server, over real sockets.
- 1,500 random seasons of one to four keepers, with birds, stand-ins, leaving, returning and refused
  commands. Every reading, seated bird's word, chart and count of hatchlings was compared with a
  separate model of the mound, and agreed. Nobody was sent another's chart during a season.
- Odd input: tabs, capitals, CR LF, bytes that aren't UTF-8, names of 12 and 13 letters, lines of 256
  and 257 bytes, `water` with 0, -1 and huge numbers, a whole season sent at once, and odd `--patience`.
- A stranger using a seated keeper's name, a key at the wrong mound, 30 connections with
  one key at once, a late keeper who keeps reconnecting, and one who stops reading.
- 100,000 lines of `bird` and `shoo` in one burst, which didn't cut off the other keeper.
- In real time, the two-minute clock, five minutes of silence without a seat, and a deserted season,
  which was there after 590 seconds and gone after 612.
- 10,000 players and 10,000 birds at 5,000 mounds, all timing out together, in about 160 MB. Then 6,000
  more mounds on the full server, and 5,000 seasons on one connection. No step took over 15 seconds.
- Three birds and a truthful keeper who always passes hatched 83.6% of the eggs in 1,000 seasons.

### For the owner to decide
README.md or NOTES.md allows each of these, but a player could be hurt by it. Each was seen.
1. **One client can end every kept season.** Ann starts a season and is cut off. Another client starts
   and deserts 5,000 seasons, which took under a second. Ann's key then gets "No seat is being kept".
2. **A stranger who knows a mound's name can take it over.** Between seasons, zed joins gully, reads
   `chart ann`, and types `start`. The last season's charts are gone, ann's friends can't join, and
   nobody can remove zed.
3. **A keeper who's connected but quiet slows every day.** `bird zed` is refused, so ann waits out the
   clock for each of zed's signals and moves. That was six time-outs in four days, or 12 minutes at the
   usual patience. A connection that has died unnoticed would look the same until it's dropped.
4. **A moment's disconnection can cost a turn, or the ending.** If bo is cut off on his turn, he passes
   at once and loses his hand, before he can return or anyone can type `bird bo`. On day 24 that ends
   the season, so his key gets "No seat is being kept" and he isn't told whether his egg hatched. He can
   join again and type `chart`, but nothing tells him so.
5. **An egg's temperature is only as secret as the arithmetic is tedious.** The model above worked out
   every egg's exact reading from the forecasts and the moves, which everyone sees. This bears on the open
   question in NOTES.md: refusing `chart bo` during a season, which the ticket didn't ask for, hides
   nothing from a player with a script.
6. **A restart ends every season.** Players are told that the server is shutting down, and afterwards
   their keys are refused.
