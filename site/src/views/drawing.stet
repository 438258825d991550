// One floor, as an architect would draw it. These go in an <svg> whose unit is a millimeter.
import markup
import ../picking { bubble_of }
import ../rules/geometry { Point, Rect }
import ../rules/loading { Rack }
import ../rules/obstacles { wall_pieces }
import ../rules/outside
import ../rules/parts { Door, Part, Stairs, rack_depth }

// Each area begins at a corner, and goes round the other three.
pub fn outline_of(areas: [Rect]) -> Text {
  areas.map(it => "M{it.left} {it.top}H{it.right}V{it.bottom}H{it.left}Z").join("")
}

// What's drawn inside this transform has the part at its origin, facing along x.
pub fn placed(part: Part) -> Text {
  "translate({part.at.x} {part.at.y}) rotate({Int(part.facing) * 90})"
}

// What's drawn on one floor, out of all the parts that are given. Several drawings can share this.
pub helper floor_contents(site: Rect, parts: [Part], floor: Int) {
  pub live sheet = site
  pub live here = parts.filter(part => part.is_on(floor))

  pub live below: List<Part>? = if floor == 0 {
    none
  } else {
    parts.filter(part => part.floor == floor - 1 and part.shape is :wall(_) | :rack(_))
  }

  live walls = @here.filter(part => part.shape is :wall(_))
  pub live masonry = outline_of(@walls.flat_map(wall => wall_pieces(@here, wall)))

  // Finding the outdoors is slow, so it follows the walls alone, and not a rack that's dragged.
  pub live outdoors = outline_of(outside.areas(@sheet, @walls))
}

// `children` are drawn on the floor, under the racks and the numbers.
pub view FloorDrawing(contents: floor_contents, children: view()) {
  <path class="outdoors" d={outline_of([contents.sheet])}/>
  if contents.below is some(below) {
    <path class="below" d={outline_of(below.map(part => part.footprint()))}/>
  }
  <path class="indoors" fill-rule="evenodd" d={outline_of([contents.sheet]) + contents.outdoors}/>
  <path class="walls" d={contents.masonry}/>
  for part in contents.here {
    <g class="symbol" transform={placed(part)}>
      match part.shape {
        :door(door) => <DoorSymbol door={door}/>
        :stairs(stairs) => <StairsSymbol stairs={stairs}/>
        :opening(_) => <path class="window" d="M-75 -600H75V600H-75ZM0 -600V600"/>
        else => {}
      }
    </g>
  }
  children()
  for part in contents.here { <Tag part={part}/> }
  <ScaleBar at={Point { x: 700, y: contents.sheet.bottom - 600 }}/>
}

const widest_leaf = 1200

view DoorSymbol(door: Door) {
  half = door.width / 2

  if door.width > widest_leaf {
    <path d="M0 {-half}h{half}A{half} {half} 0 0 1 0 0A{half} {half} 0 0 1 {half} {half}H0"/>
  } else {
    <path d="M0 {-half}h{door.width}A{door.width} {door.width} 0 0 1 0 {half}"/>
  }
}

view StairsSymbol(stairs: Stairs) {
  (end, side) = (stairs.length / 2, stairs.width / 2)
  treads = List.filled_by(stairs.length / 300 + 1, step => "M{step * 300 - end} {-side}V{side}")

  <path d={treads.join("")}/>
  <path class="string" d="M{-end} {-side - 75}H{end}M{-end} {side + 75}H{end}"/>
  <path class="arrow" d="M400 0H{end - 200}m-300 -200l300 200l-300 200"/>
}

// The middle of the part's number or name.
pub fn label_point(part: Part) -> Point {
  match part.shape {
    :door(door) =>
      part.at.toward(part.facing, 480).toward(part.facing.turned(), -door.width / 2 - 480)
    :opening(_) => bubble_of(part)
    else => part.at
  }
}

view Tag(part: Part) {
  at = label_point(part)

  match part.shape {
    :wall(_) => {}
    :door(door) => <text class="note" x={at.x} y={at.y}>{door.number}</text>
    :stairs(stairs) => <text class="note on-treads" x={at.x} y={at.y}>{stairs.number}</text>
    :room(name) => <text class="room" x={at.x} y={at.y}>{name}</text>
    :opening(number) => {
      <g class="opening">
        <circle cx={at.x} cy={at.y} r="470"/><text x={at.x} y={at.y}>{number}</text>
      </g>
    }
    :rack(rack) => <RackSymbol part={part} rack={rack}/>
  }
}

// The point is on the side that the panes come off.
view RackSymbol(part: Part, rack: Rack) {
  (front, end) = (rack_depth / 2, rack.length / 2)

  <g class="rack" data-rack={markup.attribute_text(rack.letter)}>
    <path
      transform={placed(part)}
      d="M{-front} {-end}H{front}V-200l170 200l-170 200V{end}H{-front}Z"
    />
    <text x={part.at.x} y={part.at.y}>{rack.letter}</text>
  </g>
}

view ScaleBar(at: Point) {
  <g class="scale" transform="translate({at.x} {at.y})">
    <path d="M0 -150V0H3000V-150M1000 0V-100M2000 0V-100"/>
    <text class="note" x="3550" y="-80">"3 m"</text>
  </g>
}
