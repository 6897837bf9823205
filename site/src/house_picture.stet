// A house with its lights on, or with its shutters closed.
pub view HousePicture(is_empty: Bool) {
  <svg viewBox="0 0 160 120" class.shuttered={is_empty} aria-hidden="true">
    <circle class="tree" cx="143" cy="80" r="15"/>
    <rect class="roof" x="141.5" y="88" width="3" height="24"/>
    <rect class="roof" x="98" y="14" width="10" height="22"/>
    <rect class="wall" x="24" y="44" width="100" height="68"/>
    <path class="roof" d="M14 46 46 18h56l32 28z"/>
    <rect class="roof" x="66" y="84" width="16" height="28" rx="1"/>
    <circle class="knob" cx="78" cy="99" r="1.3"/>
    for x in [34, 65, 96] { <HouseWindow x={x} y={53}/> }
    for x in [34, 96] { <HouseWindow x={x} y={84}/> }
    <rect class="tree" x="2" y="111" width="156" height="3" rx="1.5"/>
  </svg>
}

view HouseWindow(x: Int, y: Int) {
  <g transform="translate({x} {y})">
    <rect class="glass" width="18" height="20" rx="1"/>
    <path class="bars" d="M9 0v20M0 10h18"/>
    <path class="slats" d="M2 4h14M2 7h14M2 13h14M2 16h14"/>
  </g>
}
