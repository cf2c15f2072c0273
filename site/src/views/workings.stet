// The loom's frames, and the cloth that hides them.
import ../bench
import ../rules/game { Game }
import ./warp { Warp }

// The frames aren't in the page at all until the cloth comes off.
pub view Workings(warp: Warp, is_covered: Bool) {
  if not is_covered { <Frames warp={warp}/> }
  <Cover is_lifted={not is_covered}/>
}

// Each frame has an eye for each of its threads, and is labeled with the player's number for it.
view Frames(warp: Warp) {
  live loom = bench.game.puzzle.loom
  live spacing = min(30, 150 / @loom.ties.size)

  for frame, tied in @loom.ties key frame {
    <g transform="translate(0 {66 + frame * @spacing})">
      <g class="frame" class.raised={tied.overlaps(bench.pressed)}>
        <rect x="40" y="-6.5" width="340" height="13" rx="4"/>
        <text class="frame-number" x="54">"{charted_number(bench.game, frame)}"</text>
        <FramePedals letters={tied.letters()}/>
        for thread, its_frame in @loom.threading key thread {
          if its_frame == frame { <circle cx={warp.x(thread)} r="4.5"/> }
        }
      </g>
    </g>
  }
}

// The letters are squeezed, whatever the font, between the widest warp and the frame's end.
view FramePedals(letters: Str) {
  width = min(7.5 * F64(letters.size), 33.0)

  <text class="frame-pedals" x="362" textLength={width} lengthAdjust="spacingAndGlyphs">
    {letters}
  </text>
}

// The number that the chart gives to one of the loom's frames, counting from 1.
fn charted_number(game: Game, frame: Size) -> Int {
  thread = game.puzzle.loom.threading.find(frame) else panic("every frame has a thread")
  (game.chart.threading[thread] else panic("an accepted chart is complete")) + 1
}

view Cover(is_lifted: Bool) {
  outline =
    "M44 10Q210 2 376 10Q386 100 392 198Q350 214 300 203T205 206T110 204T28 198Q34 100 44 10"

  <g class="cover" class.lifted={is_lifted}>
    <pattern id="sprigs" width="36" height="36" patternUnits="userSpaceOnUse">
      <path class="sprig" d="M9 4v10M4 9h10M27 27h.01M27 9h.01M9 27h.01"/>
    </pattern>
    <path class="cover-shadow" d={outline} transform="translate(0 9)"/>
    <path class="cover-cloth" d={outline}/>
    <path d={outline} fill="url(#sprigs)"/>
    <path
      class="fold"
      d="M96 9Q84 120 70 207L104 205Q98 110 96 9M190 6Q186 110 168 211L206 206Q192 110 190 6M282 7Q288 110 278 199L322 207Q296 110 282 7M352 9Q362 110 362 206L392 198Q386 100 376 10"
    />
    <path class="hem" d="M30 186Q66 203 110 192T205 194T300 191Q350 202 390 186"/>
  </g>
}
