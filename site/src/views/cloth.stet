// Woven cloth, drawn in SVG with one unit to a thread and one to a row.
import ../rules/game { Game }
import ../rules/loom { Row, differences }

pub type Yarn = dyed | accent | borrowed

// One pass of the shuttle.
pub data Pick { row: Row, yarn: Yarn = :dyed }

pub fn sampler_picks(game: Game) -> List<Pick> {
  List.filled_by(game.sampler.size, at => Pick {
    row: game.row(game.sampler[at]),
    yarn: if at < game.puzzle.yarn() { :dyed } else { :borrowed },
  })
}

// A robe's pattern turns back at its first and last rows, which are woven in the second color.
pub fn pattern_pick(row: Row, at: Int, pattern_size: Int) -> Pick {
  Pick { row, yarn: if at == 0 or at == pattern_size - 1 { :accent } else { :dyed } }
}

// The new strip so far. A flawed row stays at its end until the next try.
pub fn strip_picks(game: Game) -> List<Pick> {
  var tried = game.strip
  if game.news is :row_flawed(pressed) { tried.push(pressed) }
  List.filled_by(tried.size, at => pattern_pick(game.row(tried[at]), at, game.puzzle.pattern.size))
}

// One whole repeat of a pattern: its rows in order, and then back again.
pub fn there_and_back(rows: [Row]) -> List<Pick> {
  var picks = List.filled_by(rows.size, at => pattern_pick(rows[at], at, rows.size))
  for at in reverse 1..rows.size - 1 { picks.push(picks[at]) }
  picks
}

// The threads are drawn, then the weft over them, and then the threads again where they rose.
pub view Cloth(picks: [Pick]) {
  live width = picks.first()?.row.size else 0
  live floats = floats_path(picks)

  <g class="cloth">
    <rect class="cloth-shade" width={@width} height={picks.size}/>
    <path class="cloth-warp" d={warp_path(@width, picks.size)}/>
    for at, pick in picks key at {
      <rect class="weft weft-{pick.yarn.name}" y="{at}.06" width={@width} height="0.88" rx="0.3"/>
    }
    <path class="float-edges" d={@floats}/>
    <path class="floats" d={@floats}/>
  </g>
}

fn warp_path(width: Int, height: Int) -> Text {
  var path = ""
  for thread in 0..width { path.add("M{thread}.5 0v{height}") }
  path
}

// A float is a thread where it lies over the weft.
fn floats_path(picks: [Pick]) -> Text {
  var path = ""
  for at, pick in picks {
    for thread, is_up in pick.row {
      if is_up { path.add("M{thread}.5 {at}.39v.22") }
    }
  }

  path
}

// Says in words which threads rose, for someone who can't see the row.
pub fn describe(row: Row) -> Text {
  "threads up: {numbered(differences(row, List.filled(row.size, false)))}"
}

pub fn numbered(threads: [Size]) -> Text { threads.map(thread => "{thread + 1}").join(", ") }
