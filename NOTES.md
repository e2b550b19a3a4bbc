# Notes

## What must always hold
1. **No heat comes from nowhere.** What one layer gives, its neighbor gets, in whole units. The
   mound gains or loses heat only by rot, weather, and layers added or removed.
2. **Dry leaves make no heat,** and nor does sand.
3. **My egg grows only on days when its own layer is in range,** and on every such day. It hatches
   if it grew on enough of them, and nobody can dig it out.
4. **Nobody else is told my egg's temperature** until the season ends, and I'm told no other.
   So until then, `chart bo` shows bo's egg to nobody but bo. Working a temperature out from the
   weather and the moves is fair play.
5. **Today's fix arrives days later.** Heat moves one layer a night, and no further.
6. **Nobody plays out of turn,** before everyone has signaled, or with a card that they don't hold.
   A move that's refused changes nothing.
7. **One keeper can't hold up the rest** by going quiet or by going away.
8. **During a season, I only give my seat up by typing `leave now` or `quit`.** No slip of one letter
   in a move or a signal does it.
9. **A refused `leave` changes nothing,** for me or for anyone else.
10. **A busy server stays quick and small.**
11. **A bird knows no more than a player in its seat would,** and its word about its egg is always true.
12. **A bird never signals or moves for a person who's connected.**
13. **Birds never hold me up,** never start the clock on me, and never play on or keep a mound open
    without people.
14. **A chart shows what that egg really went through,** day by day, just as the ending does.
15. **Asking for a chart changes nothing in the game.** It costs no word or move, and never starts,
    stops or resets the clock.
16. **If I'm cut off for being quiet, my key gets me my own seat back** while the season is kept.
17. **I'm never cut off for silence while the clock is still giving me time.**
18. **No key shows an ending while a season is under way** at that mound.

## Other rules that a player would notice
- The mound is a bed of leaves, four layers of sand for the eggs, and up to three layers of cover.
  Layers are added and removed only at the top, but any leaves can be wetted. It starts at 32 C, with
  one layer of sand as cover.
- The first to join gets the shallowest egg, and the first turn. Eggs lie in layer 4 for one keeper,
  5 and 2 for two, 5, 4 and 2 for three, and 5 to 2 for four.
- One card is played each day, however many keepers there are. A hand is three cards, and private. A
  pack is 3 sand, 3 leaves, 3 dig and 4 water, and a new one is shuffled when it runs out.
- A played card is replaced from the pack. A keeper may pass instead, which replaces the whole hand.
- Each season has its own random weather and packs. The forecast is for today and the next two days.
- Each night, neighbors trade 40% of their difference if both are sand, and 30% otherwise, rounded
  toward nothing. Then wet leaves rot. Then the top closes 40% of its gap to the weather if it's
  sand, and 10% if it's leaves. No heat goes into the ground.
- Watering, or rain on leaves at the top, sets them to three wet nights, and doesn't add up. Leaves
  never rot away.
- An egg never dies of heat or cold. It only fails to grow that day.
- A signal is one of seven words: cold, cool, fine, warm, hot, rising or falling. It needn't be true.
  A lone keeper doesn't signal, but one with a bird isn't alone.
- Names are 1 to 12 letters or digits, and case is ignored. Nobody can join during a season.
- A mound has no password. Whoever knows its name may sit down between seasons, and start one.
- The clock runs only while one connected person is waiting for another, and starts again for the move.
  `--patience` may be as short as one second.
- When a keeper's time runs out for the third time in a row, they're silent or pass as usual, and birds
  and the absent play on. Then, if the season isn't over, they're cut off for being quiet. Keepers who
  reach three together are all cut off before anything more is played.
- That count starts again when their signal or move is accepted, when they return, and when a season
  starts. Nothing else that they type changes it.
- For three seconds after a time-out makes me silent, or half the patience if that's less, my signal for a
  later day of that season gets `! Time ran out for that word. Read the new morning, and signal again.`
  It changes nothing. That holds on anyone's turn, and even if I've only just returned.
- One who returns after their stand-in has signaled is a connected person waiting, so the clock starts
  on any other connected person who still owes a signal.
- A keeper who has left or been cut off is silent and passes, unless a bird stands in. Either way,
  they have no seat in the next season.
- One who was cut off can come back with the key shown at the start, which also takes the seat from
  an old connection. Leaving is final: one who typed `leave now` or `quit` can't.
- For one who was still cut off when a season ended, with or without a stand-in, `return` sends that
  ending through the hatchlings, and then `> To play again, type: join bo gully`. They get no seat, stay
  connected, and nobody else is told. It works until the next season starts or the mound closes, and
  doesn't keep the mound open.
- During a season, `leave` alone is refused, whoever's turn it is and whatever they hold. Like any
  refusal, it plays no card, doesn't touch the clock, and isn't one of the ten lines that close a
  connection. At any other time, it's the same as `leave now`.
- With no person connected, nothing is played. The season is kept for two hours if the last person to go
  was cut off for being quiet, and otherwise for ten minutes, however the others went.
- A mound closes, birds and all, when its last person has gone for good. The server holds 5,000 mounds,
  and when it's full, the one that's been deserted longest makes way, however long it was to be kept.
  One address has no limit on mounds.
- A connection is closed after a wrong key, ten lines in a row that aren't commands, a line of over
  256 bytes, 32 KB of unsent output, or silence for 5 minutes. With a seat, that's 30 minutes, or four
  times `--patience` if that's longer, so that nobody is cut off for waiting their turn.
- A seated keeper's silence is counted from the last byte that they sent, and afresh when a season starts
  and whenever the clock starts on a signal or move that they owe.
- During a season, the goodbye for being quiet gives the keeper's `return` line. Between seasons, or
  without a seat, it's just `You've been quiet for too long. Goodbye.`

### Birds
- Between seasons, `bird` seats a computer keeper last, and `shoo` removes the one that sits last.
  During a season, both are refused as `start` is. A bird is named bird1, bird2 and so on, by the lowest
  number whose name is free. A person may have such a name, and isn't a bird for that.
- Birds count toward the four keepers, get eggs, hands and turns by seat, and stay for the next season.
- When a person joins a full mound that has birds, the last bird flies off first. A refused join moves
  no bird, so nobody can join under the name of the bird that would have flown.
- Birds signal as each day begins. Their words are in the morning's `Signals:` line, and aren't
  announced apart.
- A bird says `cold` under 32.0 C, `cool` from 32.0 to 32.9, `warm` from 35.1 to 36.0, and `hot` above
  that. From 33.0 to 35.0, it says `rising` or `falling` if the egg has moved that way by 0.5 or more
  since the morning before, and otherwise `fine`.
- A bird on duty moves as soon as all the signals have been shown, and its move is announced like
  anyone's. It chooses only from what `look` would show in its seat just then, and believes every signal.
- With three birds and a first keeper who signals as they do and always passes, at least 75% of the eggs
  hatch. If she signals the opposite, her own egg hatches at most two thirds as often.
- During a season, `bird bo` has a bird stand in for bo, who has left or is cut off, with bo's egg, hand
  and name. If bo still owes today's signal, it's given at once, and announced as usual. A silence or a
  pass that's already been put down to bo stands.
- `bird bo` is refused for any other name, or if bo has a stand-in, and between seasons as a move is.
  A word that couldn't be a name is a mistake, as it is after `join`.
- A stand-in ends when bo returns with the key, or the season ends, and what it did stands. If bo is cut
  off again, someone has to ask again.
- Whoever joins an empty mound is told to type `bird`, and the news that bo has left a season or was cut
  off is followed by how to ask for a stand-in.

### Charts
- `chart bo` asks for the chart of bo's egg, and `chart` alone is the same as giving my own name. A
  bird's name works like any other. Only the one who asks is sent anything.
- The answer is that egg's chart as the ending draws it, an empty line, and the ending's `sky`, `move`
  and `day` rows with their two lines of key. No prompt follows.
- During a season, my chart covers the days that have ended, and every row stops there. Anyone else's,
  even a bird's or that of a keeper who has left, gets `! Until the season ends, you can only chart your
  own egg.`
- Between seasons, charts are of the last season at that mound, by the names that played it, whoever has
  come or gone since. They're kept until the next season starts or the mound closes.
- Before a mound's first season, and on day 1 of any, every name gets `! There's nothing to chart yet.`
  Otherwise, one that has no egg in the season charted gets `! Nobody of that name has an egg to chart.`
- Without a seat, `chart` is refused as `look` is. A word that couldn't be a name is a mistake, as it is
  after `bird`.
