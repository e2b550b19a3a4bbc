# Reviews

## 2027-01-09, at d881e4f
**No bug was found.**

### What was tried
All of it was against the built server, over real sockets.
- 1,500 random seasons of one to four keepers, with birds, stand-ins, leaving, returning and refused
  commands. Every reading, seated bird's word, chart and count of hatchlings was compared with a
  separate model of the mound, and agreed. Nobody was sent another's chart during a season.
- Odd input: tabs, capitals, CR LF, bytes that aren't UTF-8, names of 12 and 13 letters, lines of 256
  and 257 bytes, `water` with 0, -1 and huge numbers, a whole season sent at once, and odd `--patience`.
- A stranger using a seated keeper's name, a key at the wrong mound, 30 connections with
  one key at once, a late keeper who keeps reconnecting, and one who stops reading.
- 100,000 lines of `bird` and `shoo` in one burst, which didn't cut off the other keeper.
- In real time, the two-minute clock, five minutes of silence without a seat, and a deserted season,
  which was there after 590 seconds and gone after 612.
- 10,000 players and 10,000 birds at 5,000 mounds, all timing out together, in about 160 MB. Then 6,000
  more mounds on the full server, and 5,000 seasons on one connection. No step took over 15 seconds.
- Three birds and a truthful keeper who always passes hatched 83.6% of the eggs in 1,000 seasons.

### For the owner to decide
README.md or NOTES.md allows each of these, but a player could be hurt by it. Each was seen.
1. **One client can end every kept season.** Ann starts a season and is cut off. Another client starts
   and deserts 5,000 seasons, which took under a second. Ann's key then gets "No seat is being kept".
2. **A stranger who knows a mound's name can take it over.** Between seasons, zed joins gully, reads
   `chart ann`, and types `start`. The last season's charts are gone, ann's friends can't join, and
   nobody can remove zed.
3. **A keeper who's connected but quiet slows every day.** `bird zed` is refused, so ann waits out the
   clock for each of zed's signals and moves. That was six time-outs in four days, or 12 minutes at the
   usual patience. A connection that has died unnoticed would look the same until it's dropped.
4. **A moment's disconnection can cost a turn, or the ending.** If bo is cut off on his turn, he passes
   at once and loses his hand, before he can return or anyone can type `bird bo`. On day 24 that ends
   the season, so his key gets "No seat is being kept" and he isn't told whether his egg hatched. He can
   join again and type `chart`, but nothing tells him so.
5. **An egg's temperature is only as secret as the arithmetic is tedious.** The model above worked out
   every egg's exact reading from the forecasts and the moves, which everyone sees. This bears on the open
   question in NOTES.md: refusing `chart bo` during a season, which the ticket didn't ask for, hides
   nothing from a player with a script.
6. **A restart ends every season.** Players are told that the server is shutting down, and afterwards
   their keys are refused.

## 2027-01-09, at 7197ed0
**No bug was found.** This review looked where the one above didn't.

### What was tried
All of it was against the built server, over real sockets.
- Stand-ins. 6,900 of their words and 3,600 of their moves were compared with a separate bird that had
  only the text of that seat's morning and the signals. All agreed.
- 300 four-player seasons in real time, with a patience of 1 second, answers timed to race the clock, and
  2,200 returns. Every day had one move by the right keeper, and nobody connected was made silent early.
  All 1,767 time-outs came 1.0 to 2.0 seconds after the wait began.
- Birds at other tables, 1,000 seasons each. With one or two birds, or with the person in a later seat,
  77% to 90% of the eggs hatched. A first keeper's own egg hatched in 55% of seasons, or 17% if she lied,
  as README.md says.
- The limit of 30 minutes' silence, in real time: before, during and after a season.
- The wire: a command sent a byte at a time between other keepers' news, a half-closed connection, a reset
  straight after a move, goodbyes with more input behind them, telnet's codes, HTTP requests and IPv6.
- A server at its limit of connections, and 5,000 mounds in 32 MB. No seated keeper was pushed out.
  100,000 connections that came, played and went left it at 2 MB.
- 200 clients flooding it with lines, which delayed neither the clock nor another mound. A pause of
  12 seconds, and a shutdown with a client that had stopped reading.

### For the owner to decide
README.md or NOTES.md allows each of these, but a player could be hurt by it. Each was seen. The numbers
go on from the six above, which still stand.

7. **Waiting for friends counts as silence, and can cost the first turn.** Ann joins and waits. Bo joins
   29 minutes 40 seconds later, starts and signals. Twenty seconds into her two minutes, ann gets "You've
   been quiet for too long" with no warning, and day 1 is passed for her. NOTES.md sets this limit "so that
   nobody is cut off for waiting their turn", so of these gaps, this is the nearest to a bug.
8. **A break of 40 minutes loses a season, though the player never hung up.** Ann, alone on day 23, is
   cut off after 30 minutes, and ten minutes later her key is refused. The goodbye doesn't say that she can
   return, or for how long. After a season, 30 minutes of quiet closes the mound and drops its charts.
9. **A late or doubled word becomes tomorrow's.** On a bird's turn, the next day begins at once. Bo typed
   `hot` just after "Time is up.", so it was his word for a morning that he hadn't read, and `cold` then got
   "You've had your one word for today." Typing `hot` twice does the same. Birds believe that word.
10. **The key is shown only once a season.** `look` doesn't repeat it. Ann, alone, closes her terminal and
    loses it. `join` under her own name gets "A season is under way at that mound", so she can't finish
    the season, or use the mound's name until it expires.
11. **One keeper can disconnect another who's on a slow link.** Between seasons, zed sends `bird` and `shoo`
    without a pause. Ann, who reads 100 KB a second, gets "You fell too far behind" after 4 seconds, and
    loses her seat. The review above tried this only with a fast reader.
12. **A full server has no room for a keeper who's returning.** With a hard limit of 1,024 open files, it
    takes 704 connections. Once clients without a seat had filled those, bo's `return` got "The server is
    full". It worked when they had gone.
