# Notes

## What must always hold
1. **No heat comes from nowhere.** What one layer gives, its neighbor gets, in whole units. The
   mound gains or loses heat only by rot, weather, and layers added or removed.
2. **Dry leaves make no heat,** and nor does sand.
3. **My egg grows only on days when its own layer is in range,** and on every such day. It hatches
   if it grew on enough of them, and nobody can dig it out.
4. **Nobody else is told my egg's temperature** until the season ends, and I'm told no other. So while
   a season is under way, `chart bo` shows bo's egg to nobody but bo, and no key shows an ending at that
   mound. Working a temperature out from the weather and the moves is fair play.
5. **Today's fix arrives days later.** Heat moves one layer a night, and no further.
6. **Nobody plays out of turn,** before everyone has signaled, or with a card that they don't hold.
   A move that's refused changes nothing.
7. **One keeper can't hold up the rest** by going quiet or by going away.
8. **During a season, I only give my seat up by typing `leave now` or `quit`.** No slip of one letter
   in a move or a signal does it. `leave` alone is refused, whoever's turn it is, and changes nothing for
   me or for anyone else. At any other time, it's the same as `leave now`.
9. **Being quiet costs me neither my time nor my seat.** I'm never cut off for silence while the clock is
   still giving me time. If I'm cut off for being quiet, my key gets me my own seat back while the season
   is kept.
10. **A bird knows no more than a player in its seat would,** and its word about its egg is always true.
11. **A bird never signals or moves for a person who's connected.**
12. **Birds never hold me up,** never start the clock on me, and never play on or keep a mound open
    without people.
13. **A chart shows what that egg really went through,** day by day, just as the ending does. Asking for
    one changes nothing in the game: it costs no word or move, and never starts, stops or resets the clock.
14. **A busy server stays quick and small.**

## Other rules that a player would notice

### The mound
- The mound is a bed of leaves, four layers of sand for the eggs, and up to three layers of cover.
  Layers are added and removed only at the top, but any leaves can be wetted. It starts at 32 C, with
  one layer of sand as cover.
- Each night, neighbors trade 40% of their difference if both are sand, and 30% otherwise, rounded
  toward nothing. Then wet leaves rot. Then the top closes 40% of its gap to the weather if it's
  sand, and 10% if it's leaves. No heat goes into the ground.
- Watering, or rain on leaves at the top, sets them to three wet nights, and doesn't add up. Leaves
  never rot away.
- An egg never dies of heat or cold. It only fails to grow that day.

### Playing
- Names are 1 to 12 letters or digits. Case is ignored, in names and in all else that's typed.
- The first to join gets the shallowest egg, and the first turn. Eggs lie in layer 4 for one keeper,
  5 and 2 for two, 5, 4 and 2 for three, and 5 to 2 for four.
- A hand is three cards. A pack is 3 sand, 3 leaves, 3 dig and 4 water, and a new one is shuffled when it
  runs out.
- A signal needn't be true. A lone keeper doesn't signal, but one with a bird isn't alone.

### The clock
- The clock starts again for the move. `--patience` may be as short as one second.
- One who returns after their stand-in has signaled is a connected person waiting, so the clock starts
  on any other connected person who still owes a signal.
- When a keeper's time runs out for the third time in a row, they're silent or pass as usual, and birds
  and the absent play on. Then, if the season isn't over, they're cut off for being quiet. Keepers who
  reach three together are all cut off before anything more is played. The count starts again only when
  their signal or move is accepted, when they return, and when a season starts.
- A word is only refused as late if it would count for a later day of the same season. That holds on
  anyone's turn, and even if its keeper has only just returned.

### Going and returning
- A keeper who has left or been cut off is silent and passes, unless a bird stands in. If they're still
  absent when the season ends, they have no seat in the next.
- A key also takes its seat from an old connection, even between seasons. Leaving is final, so the key of
  one who typed `leave now` or `quit` gets nothing.
- For one who was still cut off when a season ended, with or without a stand-in, `return` sends that
  ending through the hatchlings, and then `> To play again, type: join bo gully`. They stay connected.
  An ending that's kept for them doesn't keep the mound open.
- With no person connected, nothing is played. A mound closes, birds and all, when its last person has
  gone for good.
- The server holds 5,000 mounds. When it's full, the one that's been deserted longest makes way.

### Connections
- A connection is closed after a wrong key, a line of over 256 bytes, 32 KB of unsent output, or ten
  mistakes in a row. A mistake is a line that isn't a command, as when a word after `join`, `bird` or
  `chart` couldn't be a name. Any command starts the count again, even one that's refused, and an empty
  line is ignored.
- It's also closed after silence: 5 minutes without a seat, and with one, 30 minutes or four times
  `--patience`, whichever is longer. Silence is counted from the last byte sent, and for a seated keeper,
  afresh when a season starts and whenever the clock starts on a signal or move that they owe. Unless they
  have a seat in a season under way, the goodbye is just `You've been quiet for too long. Goodbye.`

### Birds
- Between seasons, `bird` seats a computer keeper last, and `shoo` removes the one that sits last.
  During a season, both are refused as `start` is. A bird is named bird1, bird2 and so on, by the lowest
  number whose name is free. A person may have such a name, and isn't a bird for that.
- Birds count toward the four keepers, get eggs, hands and turns by seat, and stay for the next season.
- When a person joins a full mound that has birds, the last bird flies off first. A refused join moves
  no bird, so nobody can join under the name of the bird that would have flown.
- Birds signal as each day begins. Their words are in the morning's `Signals:` line, and aren't
  announced apart.
- A bird says `cold` under 32.0 C, `cool` from 32.0 to 32.9, `warm` from 35.1 to 36.0, and `hot` above
  that. From 33.0 to 35.0, it says `rising` or `falling` if the egg has moved that way by 0.5 or more
  since the morning before, and otherwise `fine`.
- A bird on duty moves as soon as all the signals have been shown, and its move is announced like
  anyone's. It believes every signal.
- With three birds and a first keeper who always passes, and signals the opposite of what they would, her
  own egg hatches at most two thirds as often as if she were truthful.
- A stand-in for bo has bo's egg, hand and name. If bo still owes today's signal, it's given at once, and
  announced as usual. A silence or a pass that's already been put down to bo stands.
- `bird bo` is refused unless bo has left or is cut off, and has no stand-in. Between seasons, it's refused
  as a move is.
- A stand-in ends when bo returns with the key, or the season ends, and what it did stands. If bo is cut
  off again, someone has to ask again.
- Whoever joins an empty mound is told to type `bird`, and the news that bo has left a season or was cut
  off is followed by how to ask for a stand-in.

### Charts
- `chart` alone is the same as giving my own name, and a bird's name works like any other. Without a seat,
  it's refused as `look` is.
- The answer is that egg's chart as the ending draws it, an empty line, and the ending's `sky`, `move`
  and `day` rows with their two lines of key. No prompt follows.
- During a season, every row stops with the last day that has ended. Anyone else's chart, even a bird's or
  that of a keeper who has left, gets `! Until the season ends, you can only chart your own egg.`
- Between seasons, a chart goes by the name that played the last season, whoever has that name now.
- Before a mound's first season, and on day 1 of any, every name gets `! There's nothing to chart yet.`
  Otherwise, one that has no egg in the season charted gets `! Nobody of that name has an egg to chart.`
