// The part of each scene that moves.
import ./motion_path
import ./shots { Scene }

// The original is painted, and the apprentice's version is in red pencil. Their other drawings show
// faintly, as they would through the paper on a light table.
pub type Finish = painted | pencil | onion

pub view Cel(scene: Scene, distance: Int, finish: Finish, is_waiting: Bool = false) {
  <g
    class="cel cel-{finish.name}"
    class.waiting={is_waiting}
    transform={motion_path.placement(scene, distance)}
  >
    match scene {
      :temari => <Temari/>
      :balloon => <Balloon/>
      :drum => <Arm/>
      :cat => <Paw/>
    }
  </g>
}

view Temari() {
  <circle class="indigo" r="32"/>
  <g class="detail">
    for petal in 0..8 {
      <path
        class={if petal % 2 == 0 { "white" } else { "gold" }}
        transform="rotate({petal * 45})"
        d="M0 0Q10-17 0-31Q-10-17 0 0Z"
      />
    }
    <circle class="jade" r="5"/>
  </g>
}

view Balloon() {
  <circle class="indigo" r="30"/>
  <g class="detail">
    <ellipse class="white" rx="22" ry="29.5"/>
    <path class="gold" d="M0-29.5A11 29.5 0 0 0 0 29.5Z"/>
    <path class="jade" d="M0-29.5A11 29.5 0 0 1 0 29.5Z"/>
    <ellipse class="white" cy="-26" rx="8" ry="3.5"/>
  </g>
}

view Arm() {
  <rect class="gold" x="74" y="-4.5" width="72" height="9" rx="4.5"/>
  <path class="skin" d="M30-12L76-8Q82-14 94-11Q101 0 94 11Q82 14 76 8Q52 14 30 12Z"/>
  <g class="detail">
    <path d="M86-11V-2M92-11V-2"/>
    <path class="indigo sleeve" d="M0-16L40-18V19L0 16A16 16 0 0 1 0-16Z"/>
    <path class="white" d="M33-17H40V18H33Z"/>
  </g>
}

view Paw() {
  <path
    class="white"
    d="M0-20L104-17Q144-26 146 2Q146 30 120 26Q108 24 102 17L0 20A20 20 0 0 1 0-20Z"
  />
  <g class="detail">
    <path class="gold" d="M34-18Q38 4 56 2Q72 0 74-17Z"/>
    <path d="M145-3H132M143 13L131 10"/>
  </g>
}
