// A robe, seen from the back on its pole. It's seven strips wide, and the middle one is missing.
import ../rules/loom { Row }
import ../rules/series { RobeId }
import ./cloth { Cloth, Pick }

const strip_width = 56
const outline = "M24 30H416V186Q416 204 398 204H330L326 214L346 436Q220 446 94 436L114 214L110 204H42Q24 204 24 186Z"

// Where a picture is. The page has at most one in each place.
pub type Place = bench | hanger(id: RobeId)

// A picture's patterns need ids of their own, and Stet lets only a number vary in a `url(#…)`.
fn Place.number(self) -> Int {
  match self {
    :bench => 0
    :hanger(id) => if id.series == :guild { -id.number } else { id.number }
  }
}

// `mend` has the rows of the new strip, once it's sewn in.
pub view RobePicture(place: Place, pattern: [Row], mend: List<Row>?, ...svg) {
  live id = place.number()
  live picks = cloth.there_and_back(pattern)

  <svg class="robe" viewBox="0 0 440 450" ...>
    <Repeat id="old-{@id}" picks={@picks}/>
    <Repeat id="other-{@id}" picks={@picks.map(in_other_color)}/>
    <clipPath id="outline-{@id}"><path d={outline}/></clipPath>
    <rect class="pole" x="0" y="27" width="440" height="12" rx="6"/>
    <g clip-path="url(#outline-{@id})">
      <rect width="440" height="450" fill="url(#other-{@id})"/>
      <rect class="overdye" width="440" height="450"/>
      <rect x="136" width="168" height="450" fill="url(#old-{@id})"/>
      <rect x="24" width={strip_width} height="450" fill="url(#old-{@id})"/>
      <rect x="360" width={strip_width} height="450" fill="url(#old-{@id})"/>
      <Gap/>
      if mend is some(rows) {
        <g class="mend">
          <Repeat id="new-{@id}" picks={cloth.there_and_back(rows)}/>
          <rect x="192" width={strip_width} height="450" fill="url(#new-{@id})"/>
        </g>
        <path class="stitches" d="M192 40V440M248 40V440"/>
      }
      <path class="seams" d="M80 0V450M136 0V450M304 0V450M360 0V450"/>
      <path
        class="drape"
        d="M110 60L96 204H116ZM330 60L344 204H324ZM140 150L116 450H146ZM300 150L324 450H294ZM180 260L166 450H184ZM262 240L276 450H256Z"
      />
      <path class="trim" d="M24 20V210M416 20V210M90 433Q220 445 350 433"/>
    </g>
    <path class="collar" d="M170 29L182 12Q220 20 258 12L270 29Q266 50 220 52T170 29Z"/>
  </svg>
}

fn in_other_color(pick: Pick) -> Pick {
  Pick { ..pick, yarn: if pick.yarn == :dyed { :accent } else { :dyed } }
}

view Repeat(id: HtmlName, picks: [Pick]) {
  live scale = F64(strip_width) / F64(picks.first()?.row.size else 1)

  <pattern
    id={id}
    x="24"
    y="52"
    width={strip_width}
    height={@scale * F64(picks.size)}
    patternUnits="userSpaceOnUse"
  >
    <g transform="scale({@scale})"><Cloth picks={picks}/></g>
  </pattern>
}

view Gap() {
  <rect class="gap" x="192" width={strip_width} height="450"/>
  <path class="frays" d={frays()}/>
}

// Loose ends of uneven lengths, along both sides of the gap.
fn frays() -> Text {
  var path = ""
  for at in 0..26 {
    y = 58 + at * 15
    path.add(
      "M192 {y}q4 0 {4 + at * 7 % 9} {at * 5 % 8}M248 {y + 6}q-4 0 -{4 + at * 4 % 9} {at * 3 % 8}"
    )
  }

  path
}
