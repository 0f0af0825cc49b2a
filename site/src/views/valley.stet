// A window on the valley, where the seasons turn and mills take the place of the sheep.
import ../rules/calendar { Season }

// Each of the two windows has three fields, and the mills are built in each window by turns.
const fields: [Int; 3] = [52, 88, 16]

// It's 116 wide and 76 tall.
pub view ValleyWindow(season: Season, mills: Int, is_upstream: Bool) {
  live mills_in_view = if is_upstream { mills / 2 } else { mills.ceil_div(2) }

  <g class={season.name}>
    <rect class="sky" width="116" height="76"/>
    if is_upstream { <circle class="sun" cx="24" cy="17" r="8"/> }
    <path
      class="fell"
      d={if is_upstream { "M0 46q30-26 62-12t54-6v48H0z" } else { "M0 30q28-10 54 6t62 4v36H0z" }}
    />
    <path class="meadow" d="M0 58q40-12 70-4t46-2v24H0z"/>
    for at, x in fields key at {
      <g transform="translate({x} {66 + 2 * at})">
        if at < @mills_in_view { <Mill/> } else { <Sheep/> }
      </g>
    }
    <path class="frame" d="M0 0h116v76H0zM-6 78h128"/>
    <path class="bars" d="M39 0v76M77 0v76M0 38h116"/>
  </g>
}

view Sheep() {
  <path class="shanks" d="M-3-2v3M3-2v3"/>
  <ellipse class="fleece" cy="-4" rx="5.5" ry="3.5"/>
  <circle class="face" cx="5.5" cy="-6" r="2"/>
}

view Mill() {
  <g class="mill">
    <circle class="smoke" cx="12" cy="-42" r="4"/>
    <circle class="smoke later" cx="12" cy="-42" r="5"/>
    <path class="brick" d="M-13 0v-15l7-5v5l7-5v5l7-5v5h1.5l1-23h3l1 23V0z"/>
    <path class="lights" d="M-10-10h21M-10-4.5h21"/>
  </g>
}
