# Notes

## Open questions about the spec
- **May a keeper pass?** The spec lists adding, removing and wetting. Here a keeper may also pass,
  since a hand can hold nothing playable, and a keeper who has gone can't be waited for.
- **May a signal be any word?** Here it's one of seven, since a free word such as "thirtythree"
  would give away the temperature that's meant to be private.

## What must always hold
1. **No heat comes from nowhere.** What one layer gives, its neighbor gets, in whole units. The
   mound gains or loses heat only by rot, weather, and layers added or removed.
2. **Dry leaves make no heat,** and nor does sand.
3. **My egg grows only on days when its own layer is in range,** and on every such day. It hatches
   if it grew on enough of them, and nobody can dig it out.
4. **Nobody else learns my egg's temperature** until the season ends, and I learn no other.
5. **Today's fix arrives days later.** Heat moves one layer a night, and no further.
6. **Nobody plays out of turn,** before everyone has signaled, or with a card that they don't hold.
   A move that's refused changes nothing.
7. **One keeper can't hold up the rest** by going quiet or by going away.
