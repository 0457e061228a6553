// The traveler's station wagon.

const wheel_radius = 15.0
const degrees_a_radian = 57.3

// The car stays in the middle of the picture, and `traveled` only turns its wheels.
pub view Car(traveled: F64, is_heading_west: Bool) {
  facing = if is_heading_west { -1.0 } else { 1.0 }

  <g
    class="car"
    transform="translate(0 {if is_heading_west { 574 } else { 606 }}) scale({facing} 1)"
  >
    <ellipse cy="1" rx="112" ry="6" fill="#1c1414" opacity="0.35"/>
    <rect x="-72" y="-81" width="44" height="13" rx="3" fill="#a2552f"/>
    <rect x="-24" y="-77" width="28" height="9" rx="3" fill="#d9b45c"/>
    <path d="M-82 -67H14" stroke="#d8d8d0" stroke-width="2.5"/>
    <path d="M-102 -38L-90 -62Q-88 -65 -82 -65H18Q24 -65 28 -61L50 -38Z" fill="#f3ead6"/>
    <path d="M-93 -41L-84 -59H-50V-41ZM-45 -41V-59H-14V-41ZM-9 -41V-59H21L39 -41Z" fill="#6f99a3"/>
    <path d="M-1 -41q0 -5 4 -6a5.5 5.5 0 1 1 7 0q4 1 4 6Z" fill="#4a2f28"/>
    <path d="M-105 -12V-39H50L98 -35Q106 -34 106 -26V-12Z" fill="#2f8f8c"/>
    <path d="M-100 -32H62L76 -22H-100Z" fill="#b57a45" stroke="#f0d9a8" stroke-width="1.6"/>
    <path d="M-109 -14H-92M94 -14H110" stroke="#e3e3db" stroke-width="6" stroke-linecap="round"/>
    <rect x="101" y="-32" width="6" height="8" rx="2" fill="#fff3c0"/>
    <rect x="-107" y="-36" width="5" height="11" rx="2" fill="#c9382c"/>
    for axle in [-60, 64] {
      <g transform="translate({axle} {-wheel_radius + 2.0}) rotate({facing * traveled / wheel_radius * degrees_a_radian})">
        <circle r={wheel_radius} fill="#241e1e"/>
        <circle r="8.5" fill="#b9bcb8" stroke="#f3ead6" stroke-width="3"/>
        <path d="M-6 0H6" stroke="#6d6f6c" stroke-width="2"/>
      </g>
    }
  </g>
}
