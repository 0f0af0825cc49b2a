// The machines. Each stands on the origin, and is about 70 wide and 120 tall.
import ../rules/machines { Mark }
import ../rules/sock { Sock, Step }
import ./sock_picture { GrowingSock }

// Mark 0 is drawn as a chalk outline of the machine that could stand there.
pub view MachinePicture(step: Step, mark: Mark, sock: Sock?) {
  <g class="machine mark-{mark}" class.working={sock is not none} key={mark}>
    <Drive mark={mark}/>
    <path class="legs" d="M-24-56q6 28-3 56M24-56q-6 28 3 56"/>
    if sock is some(held) {
      <g transform="translate(-9 -54)"><GrowingSock sock={held}/></g>
    }
    match step {
      :cuff => <Ribber/>
      :leg => <Frame has_cards={mark == 3}/>
      else => <Seamer/>
    }
    <rect class="body" x="-31" y="-60" width="62" height="7" rx="2"/>
    <g transform="translate(26 -72)">
      <path
        class="wheel"
        d="M-11 0a11 11 0 1 0 22 0a11 11 0 1 0-22 0h22M-5.5-9.5l11 19M5.5-9.5l-11 19"
      />
    </g>
  </g>
}

// What turns the wheel: a treadle, a belt from the steam shaft overhead, or a motor.
view Drive(mark: Mark) {
  match mark {
    0..=1 => {
      <path class="belt" d="M30-72L16-7"/>
      <path class="treadle" d="M-14-5h32"/>
    }
    2 => {
      <path class="belt" d="M15-72l5-54M37-72l-5-54"/>
      <circle class="brass" cx="26" cy="-126" r="7"/>
      <circle class="steam" cx="-26" cy="-104" r="6"/>
      <circle class="steam later" cx="-26" cy="-104" r="5"/>
      <path class="pipe" d="M-27-58v-40"/>
    }
    else => {
      <path class="belt" d="M15-72l9 52M37-72l-5 52"/>
      <rect class="body" x="15" y="-24" width="25" height="24" rx="7"/>
      <path class="brass" d="M29-21l-7 11h5l-2 8l8-12h-5z"/>
    }
  }
}

view Ribber() {
  <path class="wire" d="M-20-60v-52h20v22"/>
  <path class="needles" d="M-12-80v-9M-8-80v-11M-4-80v-9M0-80v-11M4-80v-9M8-80v-11M12-80v-9"/>
  <rect class="body" x="-15" y="-81" width="30" height="22" rx="2"/>
  <rect class="brass" x="-18" y="-69" width="36" height="5" rx="2"/>
  <rect class="brass shuttling" x="-3" y="-79" width="6" height="8" rx="1"/>
}

view Frame(has_cards: Bool) {
  if has_cards {
    <path class="cards" d="M-16-132h26v24h-26zM-16-124h26M-16-116h26"/>
    <path class="holes" d="M-12-128h20M-10-120h18M-12-112h20"/>
  }
  <path class="wire" d="M-14-104v30M-9-104v30M-4-104v30M1-104v30M6-104v30M11-104v30"/>
  <path class="body" d="M-25-60v-44h-3v-6h53v6h-3v44h-5v-44h-37v44z"/>
  <rect class="body" x="-20" y="-75" width="37" height="8"/>
  <rect class="brass shuttling" x="-9" y="-88" width="15" height="10" rx="2"/>
}

view Seamer() {
  <path class="wire stitching" d="M-17-76v13"/>
  <path class="brass" d="M2-96v-9h7v9z"/>
  <path class="body" d="M-23-74v-16q0-6 6-6h27q10 0 10 10v26H6v-17q0-6-6-6h-11v9z"/>
  <path class="gilding" d="M-14-90h22"/>
}
