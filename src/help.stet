// What the server tells a player who asks.
import ./egg { coolest, days_to_hatch, warmest }
import ./mound { max_height, nights_wet }
import ./night { rot_heat, too_hot_to_rot }
import ./weather { season_days }

pub const welcome = """
  KEEPER OF THE MOUND
  Malleefowl hatch their eggs in a mound, warmed by sunshine and rotting leaves.
  Type rules to learn the game, or help for the commands.
  > Type join, your name and a name for your mound, as in: join ann gully
    Friends who name the same mound play with you.

  """

pub const commands = """
  join NAME MOUND    sit at a mound, which is made if it's new (1 to 4 keepers)
  bird, shoo         add a computer keeper, or remove the last one
  start              begin a season
  cold, cool, fine, warm, hot, rising, falling
                     give your signal for the day
  sand, leaves       play that card, to add a layer on top
  dig                play that card, to remove the top layer
  water N            play that card, to wet the leaves in layer N
  pass               leave the mound alone, and draw a new hand
  look               show the day again
  chart, chart NAME  chart your egg, or anyone's once the season is over
  return MOUND KEY   take your seat again after being cut off
  bird NAME          have a bird stand in for a keeper who has left or is cut off
  leave now, quit    give up your seat for good, or do that and disconnect
  rules, help        explain the game, or show this list

  """

pub fn rules() -> Text {
  """
    You win together, by hatching every egg. An egg grows on each day that ends
    with its layer at {coolest / 10} to {warmest / 10} C, and hatches if it grew on {days_to_hatch} of the {season_days} days.
    You feel only your own egg. No table talk!

    Each day, everyone signals one word, and then one keeper plays a card.
      sand    adds a layer, as warm as today's weather. On top, it takes up sun
              and frost quickly.
      leaves  adds a dry layer, as warm as today's weather. On top, it's a
              blanket that keeps most of the weather out, but rain wets it.
      dig     removes the top layer of cover, with whatever heat or chill it holds.
      water   wets any layer of leaves. It rots for {nights_wet} nights, gaining {rot_heat / 10} C each
              night if it's under {too_hot_to_rot / 10} C. Dry leaves make no heat.
    The mound can be {max_height} layers high.

    Each night, heat creeps one layer, from warmer to cooler, so what you do today
    reaches the eggs days later. Deep eggs feel the bed of leaves in layer 1, and
    shallow ones feel the sky. Spring is wet, summer is fierce and autumn has
    frosts. The forecast is always right: act on it early.

    A bird is a computer keeper. It knows only what you would in its seat, and it
    believes your signal. Its own is always true: cold under 32.0 C, cool from 32.0
    to 32.9, warm from 35.1 to 36.0, and hot above that. From 33.0 to 35.0, it says
    rising or falling if its egg has moved that way by 0.5 or more since the
    morning before, and otherwise fine.

    """
}

test "every text fits in 80 columns" {
  expect each(welcome, commands, rules()).lines().all(line => line.size <= 80)
}
