// The walls, doors and windows that each trade builds.
import ../rules/trades { Trade }
import ./roofs { Roof }

data Look { wall: Literal, trim: Literal, siding: Literal }

table look_of(trade: Trade) -> Look {
  :fuel   => Look { wall: "#e8dfc9", trim: "#b8483a", siding: "url(#stucco)" }
  :garage => Look { wall: "#b5694e", trim: "#6f6a66", siding: "url(#bricks)" }
  :grocer => Look { wall: "#b9bd9a", trim: "#566849", siding: "url(#planks)" }
  :curios => Look { wall: "#e0a97c", trim: "#a8643f", siding: "url(#stucco)" }
  :cafe   => Look { wall: "#e6e4d8", trim: "#3f8c8a", siding: "url(#stucco)" }
  :tavern => Look { wall: "#9c4a3c", trim: "#e4d6bb", siding: "url(#boards)" }
  :bakery => Look { wall: "#ece3cf", trim: "#4d729a", siding: "url(#bricks)" }
  :motel  => Look { wall: "#eec3ab", trim: "#3f8079", siding: "url(#stucco)" }
  :dairy  => Look { wall: "#cfe0cf", trim: "#d9776b", siding: "url(#bricks)" }
  :junk   => Look { wall: "#a7a99d", trim: "#8a5034", siding: "url(#ribs)" }
}

// A door or a window. `sill` is its height off the ground, so a door's is 0.
pub data Opening { x: Int, width: Int, sill: Int }

pub fn openings(trade: Trade) -> List<Opening> {
  match trade {
    :garage => [door(-196, 130), door(-46, 130), window(112, 84)]
    :fuel => [window(-196, 120), door(-58, 44), door(46, 150)]
    :tavern | :junk => [window(-176, 60), door(-48, 96), window(116, 60)]
    :motel => [-206, -96, 14, 124].flat_map(x => [door(x, 36), window(x + 46, 36)])
    else => [window(-196, 148), door(-24, 48), window(48, 148)]
  }
}

fn door(x: Int, width: Int) -> Opening { Opening { x, width, sill: 0 } }

fn window(x: Int, width: Int) -> Opening { Opening { x, width, sill: 28 } }

// The outline of an opening, and the bars across it.
pub fn Opening.frame(self) -> Text {
  var path = "M{@x} {-@sill}V-82h{@width}V{-@sill}Z"
  panes = max(1, @width / 44)
  for pane in 1..panes { path += "M{@x + @width * pane / panes} -82V{-@sill}" }

  "{path}M{@x} -64h{@width}"
}

// A building. Its children are painted on the wall, whose texture shows through them.
pub view Shell(trade: Trade, children: view(), is_boarded: Bool = false) {
  look = look_of(trade)

  <path d="M-220 0L-262 14H196L220 0Z" fill="#5a3420" opacity="0.22"/>
  <rect class="facade" x="-220" y="-220" width="440" height="220" fill={look.wall}/>
  children()
  <rect x="-220" y="-220" width="440" height="220" fill={look.siding}/>
  <Roof trade={trade} wall={look.wall} trim={look.trim}/>
  <path d="M-220 -8H220" stroke="#4a2c1c" stroke-width="16" opacity="0.2"/>
  for i, opening in openings(trade) key i {
    <path d={opening.frame()} fill="#39434a" stroke={look.trim} stroke-width="4"/>
    if is_boarded and i % 3 != 1 {
      <path
        class="boards"
        d="M{opening.x - 5} -72l{opening.width + 10} 9m0 14l{-opening.width - 10} 7"
        stroke="#ab8a62"
        stroke-width="11"
      />
    }
  }
  <path d="M-220 -90H220" stroke="#2c1a12" stroke-width="10" opacity="0.2"/>
  <path d="M-227 -97H227" stroke={look.trim} stroke-width="8"/>
}

// The tall sign beside a building, which has lost its face.
pub view Pylon(lot: Int) {
  <g fill="none" stroke="#7c4a34" stroke-linejoin="round">
    <path d="M287 0V-304M250 -255H324" stroke-width="4"/>
    <path d="M287 0V-206" stroke-width="8"/>
    <path d={pylon_frame(lot)} stroke-width="5"/>
  </g>
}

pub fn pylon_frame(lot: Int) -> Str {
  match lot % 3 {
    0 => "M287 -303a48 48 0 0 1 0 96a48 48 0 0 1 0 -96Z"
    1 => "M287 -312L341 -255L287 -198L233 -255Z"
    else => "M240 -294L338 -310L326 -214L250 -204Z"
  }
}

// The textures that walls refer to. The page draws these once.
pub view Sidings() {
  <g fill="none" stroke="#3a2014" stroke-opacity="0.17">
    <pattern id="bricks" width="24" height="18" patternUnits="userSpaceOnUse">
      <path d="M0 1H24M0 10H24M6 1V10M18 10V19"/>
    </pattern>
    <pattern id="planks" width="180" height="26" patternUnits="userSpaceOnUse">
      <path d="M0 1H180M0 14H180M40 1V14M130 14V27" stroke-width="1.4"/>
    </pattern>
    <pattern id="boards" width="20" height="20" patternUnits="userSpaceOnUse">
      <path d="M2 0V20" stroke-width="2.5"/>
    </pattern>
    <pattern id="ribs" width="8" height="20" patternUnits="userSpaceOnUse">
      <path d="M2 0V20" stroke-width="2"/>
    </pattern>
    <pattern id="stucco" width="190" height="130" patternUnits="userSpaceOnUse">
      <path d="M20 10l7 12l-4 9l8 14M120 70l-9 8l3 12l-10 9m7 -21l-12 -2M70 110h4M160 24h5M64 52h3"/>
    </pattern>
  </g>
}
