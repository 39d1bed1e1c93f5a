// The ant on the cards and the buttons.

// `side` is 1 for her right legs and feeler, and -1 for her left.
view Limbs(side: Int) {
  <path
    transform="scale({side} 1)"
    d="M1-5 6-9 8-14M1-3 8-2 12 1M1-1 6 5 8 14M1-12 3-17 7-19"
    fill="none"
    stroke="currentColor"
    stroke-width="1.2"
    stroke-linecap="round"
    stroke-linejoin="round"
  />
}

pub view Ant(has_wings: Bool = false) {
  <svg class="ant" viewBox="-18 -21 36 42" aria-hidden="true" fill="currentColor">
    for side in [-1, 1] { <Limbs side={side}/> }
    <circle cy="-11" r="3.4"/>
    <ellipse cy="-3" rx="3" ry="5"/>
    <ellipse cy="9.5" rx="4.8" ry="8"/>
    if has_wings {
      for side in [-1, 1] {
        <g transform="translate(0 -5) scale({side} 1)">
          <ellipse class="wing" cy="11" rx="4" ry="11"/>
        </g>
      }
    }
  </svg>
}
