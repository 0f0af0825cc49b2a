// A knitter in their chair, dressed in the fashion of their generation.
import ../rules/sock { Sock }
import ../rules/village { Person }
import ./sock_picture { GrowingSock }

pub type Pose = knitting(Sock) | studying | dozing

table Headwear | behind: Str                             | in_front: Str | is_cloth: Bool {
  mobcap       | "M55 38a20 22 0 0 1 40 0q0 8-6 8H61q-6 0-6-8z" | "M56 33q0-20 19-20t19 20q-4-6-9-5q-4-5-10-3q-6-2-10 3q-5-1-9 5z" | true
  flat_cap     | ""                                      | "M58 29q-2-14 17-14t17 14q5 1 3 3q-20-5-40 0q-2-2 3-3z" | true
  bun          | "M67 16a8 8 0 1 1 16 0a8 8 0 1 1-16 0z" | ""            | false
  bob          | "M56 38a19 19 0 0 1 38 0v9q0 5-6 5H62q-6 0-6-5z" | ""   | false
  short        | ""                                      | ""            | false
}

// The second and fifth chairs are the men's.
fn is_man(person: Person) -> Bool { person.chair is 1 | 4 }

table headwear(is_man: Bool, generation: Int) -> Headwear {
  true  | 0..=1 => :flat_cap
  true  | _     => :short
  false | 0     => :mobcap
  false | 1     => :bun
  false | _     => :bob
}

const parted_hair = "M58.5 39q-2-19 16.5-19t16.5 19q-11-3-16.5-12q-5.5 9-16.5 12z"
const fringe = "M58.5 36q-1-16 16.5-16t16.5 16q-3-3-5-7q-10 4-23 2q-3 1-5 5z"
const sideburns = "M58.5 41q-1-8 1-12h4q-1 7-5 12zM91.5 41q1-8-1-12h-4q1 7 5 12z"

table hair_under(hat: Headwear) -> Str {
  :mobcap or :bun => parted_hair
  :bob or :short  => fringe
  :flat_cap       => sideburns
}

pub view Portrait(person: Person, pose: Pose, is_old: Bool) {
  live hat = headwear(is_man(person), person.generation)

  <svg
    class="portrait family-{person.chair} generation-{person.generation}"
    class.old={is_old}
    class.man={is_man(person)}
    class.busy={pose != :dozing}
    viewBox="0 0 150 128"
    aria-hidden="true"
  >
    <path class="chair" d="M45 128V28M105 128V28M45 38q30-10 60 0M45 54q30-10 60 0M45 70h60"/>
    <g class="arriving" key={person.generation}>
      <path class="clothes" d="M41 128q0-26 10-34q-2-38 24-38t24 38q10 8 10 34z"/>
      <path class="apron" d="M53 128q1-24 9-34l2-26h22l2 26q8 10 9 34z"/>
      <path class="collar" d={collar(person)}/>
      <g class="head">
        <path class={if @hat.is_cloth { "cap" } else { "hair" }} d={@hat.behind}/>
        <Face is_asleep={pose == :dozing} has_beard={is_man(person) and person.generation == 0}/>
        <path class="hair" d={hair_under(@hat)}/>
        <path class="cap" d={@hat.in_front}/>
        if is_old { <path class="spectacles" d={spectacles}/> }
      </g>
      <Hands pose={pose}/>
    </g>
  </svg>
}

const spectacles =
  "M73 40a4.5 4.5 0 1 1-9 0a4.5 4.5 0 1 1 9 0h4a4.5 4.5 0 1 1 9 0a4.5 4.5 0 1 1-9 0"

// A shawl, a high collar or a round one.
fn collar(person: Person) -> Str {
  if person.generation == 0 and not is_man(person) { return "M52 72q3-16 23-17q20 1 23 17l-23 4z" }
  if person.generation < 2 { return "M66 54l9 4l9-4l2 9l-11-3l-11 3z" }
  "M64 56q2 12 11 4q9 8 11-4z"
}

view Face(is_asleep: Bool, has_beard: Bool) {
  <circle class="skin" cx="75" cy="39" r="16"/>
  if has_beard {
    <path class="hair" d="M59 40q0 21 16 21t16-21q-5 10-16 10t-16-10z"/>
  }
  <circle class="cheek" cx="65.5" cy="45" r="3"/>
  <circle class="cheek" cx="84.5" cy="45" r="3"/>
  if is_asleep {
    <path class="features" d="M66 40q2.5 2.5 5 0M79 40q2.5 2.5 5 0M73.5 48h3"/>
  } else {
    <path class="eyes" d="M68.5 40v0.5M81.5 40v0.5"/>
    <path class="features" d="M71.5 47q3.5 3 7 0"/>
  }
}

view Hands(pose: Pose) {
  <path class="sleeves" d="M57 68q-12 18 5 13M93 68q12 18-5 13"/>
  match pose {
    :knitting(sock) => <g transform="translate(66.5 76) scale(1.18)"><GrowingSock sock={sock}/></g>
    :studying => <path class="swatch" d="M67 76h16l1 15l-6-2l-4 4l-8-2zM68 81h14M68 85h14"/>
    :dozing => <text class="snore" x="108" y="24">"z z"</text>
  }
  if pose != :dozing {
    <path class="needle" d="M52 86l33-14"/>
    <path class="needle other" d="M98 86l-33-14"/>
  }
  <circle class="skin" cx="63" cy="80" r="4.5"/>
  <circle class="skin" cx="87" cy="80" r="4.5"/>
}
