// What a keeper can ask to see of the past: an egg's chart, or an ending that they missed.
part of game

// The chart of the egg with this name, or else the client's own. It's for that client alone.
pub fn Game.chart_for(self, client: ClientId, keeper: Name?) -> Text fails Refusal uses nothing {
  spec mine = @seat_of(client)
  spec wanted = keeper else @seats[mine].keeper.name

  // **During a season, I get my own egg's chart, and no other.**
  claim if @season is some(current) {
    if current.day() == 0 {
      fails :nothing_to_chart
    } else if wanted == @seats[mine].keeper.name {
      succeeds and result == chart.draw(current.past(mine), wanted)
    } else if any other in @seats { other.keeper.name == wanted } {
      fails :not_your_egg
    } else {
      fails :no_such_egg
    }
  }

  // **Between seasons, I get the chart of the egg that had that name.**
  claim if @last_season is some(last) {
    if last.names.find(wanted) is some(owner) {
      succeeds and result == chart.draw(last.report.past(owner), wanted)
    } else {
      fails :no_such_egg
    }
  }

  claim if @season is none and @last_season is none { fails :nothing_to_chart }

  seat = @seat_of(client)
  name = keeper else @seats[seat].keeper.name
  if @last_season is some(last) {
    return chart.draw(last.report.past(last.names.find(name) else fail Refusal.no_such_egg), name)
  }

  current = @season else fail Refusal.nothing_to_chart
  if current.day() == 0 { fail Refusal.nothing_to_chart }
  if not @has_name(name) { fail Refusal.no_such_egg }

  // A chart tells an egg's temperatures, which are its keeper's secret until the season ends.
  if name != @seats[seat].keeper.name { fail Refusal.not_your_egg }
  chart.draw(current.past(seat), name)
}

// The last season's ending, if the keeper with this key was cut off and missed it.
pub fn Game.missed_ending(self, key: Str) -> Text? {
  // **No key shows an ending while a season is under way.**
  claim if @season is not none { result is none }
  claim (result is not none)
    == (@last_season is some(last) and any absent in last.missed_by { absent.key == key })

  last = try @last_season
  keeper = try last.missed_by.first_where(absent => absent.has_key(key))
  "{chart.ending(last.report, last.names)}\n{news.join_again(keeper.name, @name)}\n"
}
