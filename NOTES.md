# Notes

## Open questions about the spec
- **Should a temperature be impossible to work out?** No keeper is told another's. But every mound
  starts at 32 C, everyone sees the weather and the moves, and a night has no chance in it, so a player
  who knows the rates can calculate every layer. Here that's allowed. Preventing it would take hidden
  chance, such as in the starting heat, which would change the balance.
- **Should a mound be private?** Here anyone who knows its name can sit down between seasons, and
  then start one before the friends arrive, or join and leave so fast that a slow client falls behind
  and is closed. Nobody can turn them out. A password for the mound would stop that.
- **Should one address have a limit on mounds?** Here it has none. With 5,000 connections it can keep
  everyone else from making one, and by deserting 5,000 seasons, which takes seconds, it can push out
  every season that's being kept. A limit would also apply to a school behind one address.
- **May a keeper pass?** The spec lists adding, removing and wetting. Here a keeper may also pass,
  since a hand can hold nothing playable, and a keeper who has gone can't be waited for.
- **May a signal be any word?** Here it's one of seven, since a free word such as "thirtythree"
  would give away the temperature that's meant to be private.

## What must always hold
1. **No heat comes from nowhere.** What one layer gives, its neighbor gets, in whole units. The
   mound gains or loses heat only by rot, weather, and layers added or removed.
2. **Dry leaves make no heat,** and nor does sand.
3. **My egg grows only on days when its own layer is in range,** and on every such day. It hatches
   if it grew on enough of them, and nobody can dig it out.
4. **Nobody else learns my egg's temperature** until the season ends, and I learn no other.
5. **Today's fix arrives days later.** Heat moves one layer a night, and no further.
6. **Nobody plays out of turn,** before everyone has signaled, or with a card that they don't hold.
   A move that's refused changes nothing.
7. **One keeper can't hold up the rest** by going quiet or by going away.
8. **During a season, I only give my seat up by typing `leave now` or `quit`.** No slip of one letter
   in a move or a signal does it.
9. **A refused `leave` changes nothing,** for me or for anyone else.
10. **A busy server stays quick and small.**

## Other rules that a player would notice
- The mound is a bed of leaves, four layers of sand for the eggs, and up to three layers of cover.
  Layers are added and removed only at the top, but any leaves can be wetted. It starts at 32 C, with
  one layer of sand as cover.
- The first to join gets the shallowest egg, and the first turn. Eggs lie in layer 4 for one keeper,
  5 and 2 for two, 5, 4 and 2 for three, and 5 to 2 for four.
- One card is played each day, however many keepers there are. A hand is three cards, and private. A
  pack is 3 sand, 3 leaves, 3 dig and 4 water, and a new one is shuffled when it runs out.
- A played card is replaced from the pack, and a pass replaces the whole hand.
- Each season has its own random weather and packs. The forecast is for today and the next two days.
- Each night, neighbors trade 40% of their difference if both are sand, and 30% otherwise, rounded
  toward nothing. Then wet leaves rot. Then the top closes 40% of its gap to the weather if it's
  sand, and 10% if it's leaves. No heat goes into the ground.
- Watering, or rain on leaves at the top, sets them to three wet nights, and doesn't add up. Leaves
  never rot away.
- An egg never dies of heat or cold. It only fails to grow that day.
- A signal needn't be true. A lone keeper doesn't signal.
- Names are 1 to 12 letters or digits, and case is ignored. Nobody can join during a season.
- The clock runs only while a connected keeper is waiting for another, and starts again for the move.
  `--patience` may be as short as one second.
- A keeper who has left or been cut off is silent and passes, and has no seat in the next season.
- One who was cut off can come back with the key shown at the start, which also takes the seat from
  an old connection. Leaving is final: one who typed `leave now` or `quit` can't.
- During a season, `leave` alone is refused, whoever's turn it is and whatever they hold. Like any
  refusal, it plays no card, doesn't touch the clock, and isn't one of the ten lines that close a
  connection. At any other time, it's the same as `leave now`.
- A season whose keepers are all cut off is kept for ten minutes. The server holds 5,000 mounds, and
  when it's full, the one that's been deserted longest makes way.
- A connection is closed after a wrong key, ten lines in a row that aren't commands, a line of over
  256 bytes, 32 KB of unsent output, or silence for 5 minutes. With a seat, that's 30 minutes, or four
  times `--patience` if that's longer, so that nobody is cut off for waiting their turn.
