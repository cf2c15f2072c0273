// The picture of the loom, as its weaver sees it. The threads run down from the top, pass under the
// cover, and become cloth at the bottom.
import ../bench
import ../rules/loom { Row }
import ./cloth { Cloth, Pick }

const middle = 210.0
const widest_warp = 272.0
const widest_pitch = 24.0

// The edge of the cloth, where each new row is laid.
const fell = 290

// Where the threads are, across the picture.
data Warp { left: F64, pitch: F64, width: F64 }

fn Warp.of(threads: Int) -> Warp {
  pitch = min(widest_pitch, widest_warp / F64(threads))
  width = pitch * F64(threads)
  Warp { left: middle - width / 2.0, pitch, width }
}

fn Warp.x(self, thread: Int) -> F64 { @left + (F64(thread) + 0.5) * @pitch }

pub view LoomPicture() {
  live warp = Warp.of(bench.game.puzzle.loom.width())
  live shed = bench.game.row(bench.pressed)
  live is_covered = bench.game.stage == :studying
  live picks = if @is_covered {
    cloth.sampler_picks(bench.game)
  } else {
    cloth.strip_picks(bench.game)
  }

  live label = if bench.pressed.is_empty() {
    "The loom, at rest"
  } else {
    "The loom, with {bench.pressed.label()} pressed, {cloth.describe(@shed)}"
  }

  <svg class="loom" viewBox="0 0 420 440" role="img" aria-label={@label}>
    <Timber/>
    <Threads warp={@warp} shed={@shed} rows={@picks.size}/>
    <Woven warp={@warp} picks={@picks}/>
    <rect class="wood" x="4" y="410" width="412" height="28" rx="12"/>
    <path class="grain" d="M22 419h120m30 0h190M60 429h150m40 0h140"/>
    <Cover/>
  </svg>
}

view Timber() {
  <rect class="well" x="30" y="20" width="360" height="400"/>
  <rect class="wood post" x="14" y="2" width="24" height="438" rx="5"/>
  <rect class="wood post" x="382" y="2" width="24" height="438" rx="5"/>
  <path class="grain" d="M22 60v130m0 30v150M31 110v210M390 50v90m0 40v190M398 90v240"/>
  <rect class="wood" x="2" y="14" width="416" height="26" rx="7"/>
  <path class="grain" d="M20 23h150m40 0h170M70 32h260"/>
}

// The shuttle flies over the threads that stay down, and under those that rise.
view Threads(warp: Warp, shed: Row, rows: Int) {
  for thread in 0..shed.size {
    <path class="thread" d="M{warp.x(thread)} 40V412"/>
  }
  <g
    key={rows}
    class="shuttle"
    class.thrown={not bench.pressed.is_empty()}
    class.leftward={rows % 2 == 0}
  >
    <path d="M-34 0Q-20-10 0-10T34 0Q20 10 0 10T-34 0"/>
    <rect x="-14" y="-5" width="28" height="10" rx="4"/>
  </g>
  <g>
    for thread, is_up in shed key thread {
      <g class="lift" class.up={is_up} transform="translate({warp.x(thread)})">
        <path class="lift-shadow" d="M0 190L6 236L0 {fell}"/>
        <path class="lift-thread" d="M0 190V{fell}"/>
      </g>
    }
  </g>
}

// The newest row is at the top, and pushes the others toward the weaver.
view Woven(warp: Warp, picks: [Pick]) {
  <svg class="woven" x={warp.left} y={fell} width={warp.width} height="124">
    <g transform="scale({warp.pitch})">
      <g key={picks.size} class.advancing={not bench.pressed.is_empty()}>
        <Cloth picks={picks.reversed()}/>
      </g>
    </g>
  </svg>
}

view Cover() {
  outline =
    "M44 10Q210 2 376 10Q386 100 392 198Q350 214 300 203T205 206T110 204T28 198Q34 100 44 10"

  <g class="cover">
    <pattern id="sprigs" width="36" height="36" patternUnits="userSpaceOnUse">
      <path class="sprig" d="M9 4v10M4 9h10M27 27h.01M27 9h.01M9 27h.01"/>
    </pattern>
    <path class="cover-shadow" d={outline} transform="translate(0 9)"/>
    <path class="cover-cloth" d={outline}/>
    <path d={outline} fill="url(#sprigs)"/>
    <path
      class="fold"
      d="M96 9Q84 120 70 207L104 205Q98 110 96 9M190 6Q186 110 168 211L206 206Q192 110 190 6M282 7Q288 110 278 199L322 207Q296 110 282 7M352 9Q362 110 362 206L392 198Q386 100 376 10"
    />
    <path class="hem" d="M30 186Q66 203 110 192T205 194T300 191Q350 202 390 186"/>
  </g>
}
