// The crosses that show where the chart gets a woven row wrong.
import ./game { Game }
import ./pedals { Pedals }

// The threads to cross in the row that these pedals wove.
pub fn crossed_threads(game: Game, pressed: Pedals) -> List<Size> {
  // No thread is crossed that the chart gets right.
  claim every thread in result {
    game.chart.weave(pressed)[thread] != game.row(pressed)[thread]
  }

  // A player who's told that a row proves their chart wrong is shown where.
  claim match game.news {
    :chart_faulted(:against_row(blamed)) => pressed != blamed or not result.is_empty()
    :chart_returned(pedal) => pressed != Pedals.of([pedal]) or not result.is_empty()
    else => true
  }

  // Until a pedal is charted every raised thread would be crossed, which would only discourage a
  // player who hasn't asked.
  is_compared = game.chart.ties.any(tied => not tied.is_empty())
    or game.news is :chart_faulted(:against_row(_)) | :chart_returned(_)
  if is_compared { game.chart.disagreements(pressed, game.row(pressed)) } else { [] }
}
