// Serves Keeper of the Mound, a cooperative card game, to line-by-line clients such as nc.
import cli
import net
import tasks
import server/listener
import ./chart
import ./game
import ./season
import ./state { Shared }
import ./talk

// **Privacy.** A view is only ever taken to be sent to its own keeper, or for its own bird to play
// by.
claim never uses season.Season.view except [
  game.Game.show,
  game.Game.birds_word,
  game.Game.birds_move,
]

// An egg's past is only ever taken for its own keeper's chart, and a chart only to answer `chart`.
claim never uses season.Season.past except [game.Game.chart_for]
claim never uses game.Game.chart_for except [state.State.send_chart]

// An ending is only ever drawn as its season ends, or for a key that missed it.
claim never uses chart.ending except [game.Game.record_move, game.Game.missed_ending]

type Patience = Duration where it >= 1s

data Options is cli.Cli {
  listen: net.Address,      // where players connect
  patience: Patience = 2m,  // how long a keeper may keep the others waiting
}

// The exit code is 2 for a bad option, and 1 for any other failure.
fn main() {
  Options { listen: address, patience } = cli.read<Options>("mound")
  with Shared = state.new() {
    has_listened = listener.serve(
      address.host,
      address.port,
      talk.options,
      port => Console.line("listening on {address.line_with_port(port)}"),
      connection => talk.handle_connection(edit connection, patience),
      talk.send_goodbye,
      background: () => state.keep_time(patience),
    )
    if not has_listened { tasks.quit(1) }
  }
}
