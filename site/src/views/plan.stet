// The editor's drawing, where points are dragged. Its SVG is in meters, and they're laid over that.
import icons { Icon }
import page
import ../drawing/frame { Frame }
import ../drawing/paths { points_of }
import ../drawing/plan { frame_for, number_ways, road_of }
import ../rules/blueprint { Blueprint }
import ../rules/draft { Draft, room_on }
import ../rules/limits { count_limit, width_limit }
import ../rules/point { Point }
import ./pointer { pixel_of }

// An arrow key moves a point by a meter, or with Shift by this many.
const long_step = 10

// A side has a button for adding a point if its straight is this share of the drawing's size.
const roomy_share = 0.12

// The frame stays as it was until the drag ends, or the ground would slide under the pointer.
data Drag { pointer: Int, point: Int, from: Point, grabbed_at: Point, frame: Frame }

// `marked` has the points that are at fault.
pub view Plan(edit draft: Draft, marked: [Int]) {
  var drag: Drag? = none
  live blueprint = @draft.blueprint
  live frame = @drag?.frame else frame_for(@blueprint)

  // A number's width, as a share of the drawing's. It's a desktop's until it has been measured.
  var number_share = 0.03
  live ways = number_ways(@blueprint, @frame.width * @number_share)

  task measure {
    await page.watch_rect("#plan", found => {
      (some(sheet), some(number)) = (found, page.rect("#plan .handle")) else return
      if sheet.width > 0.0 { @number_share = number.width / sheet.width }
    })
  }

  fn grab(point: Int, event: PointerEvent) {
    if event.button != 0 { return }
    (from, grabbed_at) = (@blueprint.points[point].position(), pixel_of(event))
    @drag = Drag { pointer: event.id, point, from, grabbed_at, frame: @frame }
  }

  fn follow(point: Int, event: PointerEvent) {
    (some(held), some(box)) = (copy @drag, page.rect("#plan")) else return
    if held.pointer != event.id or held.point != point { return }
    move(point, held.from + (pixel_of(event) - held.grabbed_at) * (held.frame.width / box.width))
  }

  fn nudge(point: Int, event: KeyEvent) {
    way = way_of(event.key) else return
    event.prevent_default()
    move(
      point,
      @blueprint.points[point].position() + way * F64(if event.shift { long_step } else { 1 }),
    )
  }

  fn move(point: Int, to: Point) {
    @draft.move_point(point, to.x.round().to_int_clamped(), to.y.round().to_int_clamped())
  }

  <div class="plan" style.--shape={@frame.width / @frame.height}>
    <div class="sheet" id="plan">
      if not @blueprint.points.is_empty() { <Road blueprint={@blueprint} frame={@frame}/> }
      if @drag is none and @blueprint.points.size < count_limit.most {
        for side in 0..@blueprint.points.size {
          <Adder draft={edit @draft} side={side} frame={@frame}/>
        }
      }
      for i, point in @blueprint.points key i {
        (at, outward) = (@frame.percent_of(point.position()), @ways[i])
        <button
          class="plain handle point-number"
          class.at-fault={marked.has(i)}
          aria-label="Point {i + 1}"
          aria-describedby="plan-help"
          style.left="{at.x}%"
          style.top="{at.y}%"
          style.--out-x={outward.x}
          style.--out-y={outward.y}
          on.pointerdown={grab(i, event)}
          on.pointermove={follow(i, event)}
          on.pointerup={@drag = none}
          on.pointercancel={@drag = none}
          on.keydown={nudge(i, event)}
        >
          "{i + 1}"
        </button>
      }
    </div>
    <p id="plan-help">
      "Drag a point"
      <span class="wide-only">", or move it with the arrow keys, and faster with Shift"</span> "."
    </p>
  </div>
}

fn way_of(key: Str) -> Point? {
  match key {
    "ArrowLeft" => Point { x: -1.0 }
    "ArrowRight" => Point { x: 1.0 }
    "ArrowUp" => Point { y: -1.0 }
    "ArrowDown" => Point { y: 1.0 }
    else => none
  }
}

view Road(blueprint: Blueprint, frame: Frame) {
  live road = points_of(road_of(blueprint))
  live start = frame.percent_of(blueprint.start_line())
  live heading = blueprint.side(blueprint.points.size - 1)

  <svg viewBox={frame.view_box()} role="img" aria-label="The road">
    <polygon class="sides" points={points_of(blueprint.points.map(point => point.position()))}/>
    <polygon
      class="road"
      points={@road}
      stroke-width={blueprint.width.clamp(width_limit.least, width_limit.most)}
    />
    <polygon class="center" points={@road}/>
  </svg>
  <span
    class="start-mark"
    role="img"
    aria-label="The start line"
    style.left="{@start.x}%"
    style.top="{@start.y}%"
    style.rotate="{@heading.y.atan2(@heading.x).to_degrees()}deg"
  >
    <Icon name={icons.chevron_right}/>
  </span>
}

// The table has a button for every side, so the keyboard skips these.
view Adder(edit draft: Draft, side: Int, frame: Frame) {
  blueprint = @draft.blueprint
  (from, to) = blueprint.straight(side)

  if not (to - from >= roomy_share * max(frame.width, frame.height)) { return }

  at = frame.percent_of(blueprint.along_side(side, F64(room_on(blueprint, side))))

  <button
    class="plain adder"
    tabindex="-1"
    aria-label="Add a point between points {side + 1} and {blueprint.next(side) + 1}"
    style.left="{at.x}%"
    style.top="{at.y}%"
    on.click={@draft.add_point(side)}
  >
    <Icon name={icons.plus}/>
  </button>
}
