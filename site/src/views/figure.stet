// The drawings of the ducks. Each stands at the origin and faces right.
import ./pose { Activity }

// Its cap and scarf take the `--tint` of whatever it's drawn in.
pub view Duck(activity: Activity, is_singing: Bool = false) {
  <g class="duck {activity.name}" class.singing={is_singing}>
    <path class="feet" d="M -7 -6 v 5 h 8 M 6 -6 v 5 h 8"/>
    <path
      class="down"
      d="M -30 -33 Q -20 -30 -12 -33 Q 22 -42 23 -19 Q 22 -3 -2 -3 Q -28 -4 -30 -33 Z"
    />
    <path class="wing" d="M 6 -25 Q -4 -31 -18 -24 Q -12 -10 0 -13 Q 8 -16 6 -25 Z"/>
    <g class="head">
      <path class="scarf" d="M -3 -34 Q 9 -26 21 -34"/>
      <path class="beak lower" d="M 21 -43 h 13 q -3 5 -13 4 Z"/>
      <circle class="down" cx="9" cy="-46" r="15"/>
      <path class="beak" d="M 20 -48 q 6 2 15 2 q 3 3 -1 4 h -14 q -2 -3 0 -6 Z"/>
      <circle class="cheek" cx="9" cy="-41" r="3.6"/>
      <circle class="eye" cx="14" cy="-48.5" r="2.5"/>
      <path class="lid" d="M 10.5 -48 q 3.5 3 7 0"/>
      <path class="cap" d="M -6.5 -49 Q -8 -65 7 -64.5 Q 17 -64 21 -56.5 Q 5 -57 -6.5 -49 Z"/>
      <circle class="cap" cx="1" cy="-66" r="4"/>
    </g>
  </g>
}

pub view Mother() {
  <ellipse class="ripple" rx="62" ry="8"/>
  <path
    class="plumage"
    d="M -62 -36 Q -40 -26 -18 -34 Q 6 -40 18 -32 Q 14 -50 20 -60 L 38 -56 Q 34 -42 44 -26 Q 50 -8 36 0 H -36 Q -56 -10 -62 -36 Z"
  />
  <path class="feathers" d="M 14 -22 Q -6 -36 -44 -24 Q -26 -4 0 -8 Q 14 -12 14 -22 Z"/>
  <path class="flash" d="M -24 -22 l 6 11"/>
  <path class="beak" d="M 44 -71 q 8 5 21 6 q 2 4 -3 5 h -19 Z"/>
  <path
    class="plumage"
    d="M 6 -60 Q 14 -84 34 -82 Q 48 -79 47 -63 Q 42 -52 26 -54 Q 16 -62 6 -60 Z"
  />
  <ellipse class="eye-ring" cx="34" cy="-70" rx="5.4" ry="4.6"/>
  <circle class="eye" cx="35" cy="-70" r="2.5"/>
}
