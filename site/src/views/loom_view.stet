// The picture of the loom, as its weaver sees it. The threads run down from the top, pass under the
// cover, and become cloth at the bottom.
import ../bench
import ../rules/loom { Row }
import ./cloth { Cloth, Pick }
import ./warp { Warp }
import ./workings { Workings }

// The edge of the cloth, where each new row is laid.
const fell = 290

// The top of the beam that the cloth passes under.
const beam = 410

pub view LoomPicture() {
  live warp = Warp.of(bench.game.puzzle.loom.width())
  live shed = bench.game.row(bench.pressed)
  live is_covered = bench.game.stage == :studying
  live picks = if @is_covered {
    cloth.sampler_picks(bench.game)
  } else {
    cloth.strip_picks(bench.game)
  }

  // A row that's repeated in the study keeps its old place in the cloth.
  live depth = if @is_covered { bench.game.sampler.reversed().find(bench.pressed) } else { some(0) }

  live label = if bench.pressed.is_empty() {
    "The loom, at rest"
  } else {
    "The loom, with {bench.pressed.label()} pressed, {cloth.describe(@shed)}"
  }

  <svg class="loom" viewBox="0 0 420 440" role="img" aria-label={@label}>
    <Timber/>
    <Threads warp={@warp} shed={@shed} rows={@picks.size}/>
    <Woven warp={@warp} picks={@picks} depth={@depth}/>
    <rect class="wood" x="4" y={beam} width="412" height="28" rx="12"/>
    <path class="grain" d="M22 419h120m30 0h190M60 429h150m40 0h140"/>
    <Workings warp={@warp} is_covered={@is_covered}/>
  </svg>
}

view Timber() {
  <rect class="well" x="30" y="20" width="360" height="400"/>
  <rect class="wood post" x="14" y="2" width="24" height="438" rx="5"/>
  <rect class="wood post" x="382" y="2" width="24" height="438" rx="5"/>
  <path class="grain" d="M22 60v130m0 30v150M31 110v210M390 50v90m0 40v190M398 90v240"/>
  <rect class="wood" x="2" y="14" width="416" height="26" rx="7"/>
  <path class="grain" d="M20 23h150m40 0h170M70 32h260"/>
}

// The shuttle flies over the threads that stay down, and under those that rise.
view Threads(warp: Warp, shed: Row, rows: Int) {
  for thread in 0..shed.size {
    <path class="thread" d="M{warp.x(thread)} 40V412"/>
  }
  <g
    key={rows}
    class="shuttle"
    class.thrown={not bench.pressed.is_empty()}
    class.leftward={rows % 2 == 0}
  >
    <path d="M-34 0Q-20-10 0-10T34 0Q20 10 0 10T-34 0"/>
    <rect x="-14" y="-5" width="28" height="10" rx="4"/>
  </g>
  <g>
    for thread, is_up in shed key thread {
      <g class="lift" class.up={is_up} transform="translate({warp.x(thread)})">
        <path class="lift-shadow" d="M0 40V190L6 236L0 {fell}"/>
        <path class="lift-thread" d="M0 44V{fell}"/>
      </g>
    }
  </g>
}

// The newest row is at the top, and pushes the others toward the weaver. `depth` is how many lie
// before the one that's just been woven.
view Woven(warp: Warp, picks: [Pick], depth: Size?) {
  // The cloth only moves when there's a new row, which may be in place of a flawed one.
  live newest = "{picks.size} {cloth.describe(picks.last()?.row else [])}"

  <svg class="woven" x={warp.left} y={fell} width={warp.width} height="124">
    <g transform="scale({warp.pitch})">
      <g key={@newest} class="advancing">
        <Cloth picks={picks.reversed()}/>
      </g>
      // This is where that row comes to rest, unless it's gone under the beam.
      if depth is some(at) and F64(at + 1) * warp.pitch <= F64(beam - fell) {
        <rect class="just-woven" y={at} width="1" height="1" fill="none"/>
      }
    </g>
  </svg>
}
