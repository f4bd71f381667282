// The two pieces pinned together, to spin and slide before any paper is used.
import icons { Icon }
import page
import extra/zoomable { Zoomable }
import ../art/arm_art { ArmArt }
import ../art/arm_shape { Arm }
import ../art/base_art { BaseArt }
import ../art/base_shape { Base }
import ../art/colors
import ../rules/plan { Plan }
import ../rules/scale { in_mm }
import ./pose { Grip, Handle, Point, Pose, height, width }
import ./practice_site { PracticeSite }

const spin_milliseconds = 2600.0
const first_pose = Pose {}

var pose = first_pose

action spin() {
  skip if running

  start = @pose.arm
  began = await Window.next_frame()
  var progress = 0.0
  while progress < 1.0 {
    progress = min((await Window.next_frame() - began) / spin_milliseconds, 1.0)
    @pose.arm = (start + 360.0 * (1.0 - (1.0 - progress).powi(3))).floor_mod(360.0)
  }
}

// Stage units for each millimeter of paper, chosen to show both tags and most of the boom's circle.
fn magnification(base: Base, arm: Arm) -> F64 {
  end_to_end = arm.bounds().right() - base.bounds().x
  min(width / (1.15 * end_to_end), height / max(1.8 * arm.boom().width, 1.3 * base.bounds().height))
}

// An event's own x and y are measured from the piece that was pressed, so they're no use here.
fn point_of(event: PointerEvent) -> Point {
  frame = page.rect(".stage") else panic("the stage isn't drawn")
  Point {
    x: (event.client_x - frame.x) * width / frame.width,
    y: (event.client_y - frame.y) * height / frame.height,
  }
}

pub view Stage(plan: Plan) {
  <Zoomable label="Practice site" class="picture"><Scene plan={plan}/></Zoomable>
  <div class="stage-controls">
    <button on.click={spin()}><Icon name={icons.rotate_cw}/>"Give it a spin"</button>
    <Slider
      label="Arm"
      at={@pose.arm}
      most={360.0}
      on.slide={
        spin.stop()
        @pose.arm = value
      }
    />
    <Slider label="Base" at={@pose.base} most={360.0} on.slide={@pose.base = value}/>
    <Slider label="Across" at={@pose.pin.x} most={width} on.slide={@pose.pin.x = value}/>
    <Slider label="Down" at={@pose.pin.y} most={height} on.slide={@pose.pin.y = value}/>
    <small>"Or drag the arm to swing it, and the base to move it."</small>
  </div>
}

view Slider(label: Str, at: F64, most: F64, on.slide: F64) {
  <label>
    {label}
    <input type="range" min="0" max={most} value={at.round()} on.input={on.slide(value)}/>
  </label>
}

view Scene(plan: Plan) {
  var grip: Grip? = none
  live base = Base(plan)
  live arm = Arm(plan)
  live zoom = magnification(@base, @arm)
  live meter = @zoom * in_mm(plan.scale.meter())

  fn take_hold(handle: Handle, event: PointerEvent) {
    event.stop_propagation()  // Otherwise the picture would pan too.
    if event.button != 0 { return }
    spin.stop()
    @grip = Grip { handle, pointer: event.id, from: point_of(event), pose: @pose }
  }

  fn move(event: PointerEvent) {
    if @grip is some(grip) and grip.pointer == event.id { @pose = grip.dragged(point_of(event)) }
  }

  fn let_go(event: PointerEvent) {
    if @grip?.pointer == event.id { @grip = none }
  }

  <svg
    class="stage"
    class.held={@grip is not none}
    role="img"
    aria-label="The paper crane"
    viewBox="0 0 {width} {height}"
    on.pointermove={move(event)}
    on.pointerup={let_go(event)}
    on.pointercancel={let_go(event)}
  >
    <g class="site" transform="translate({first_pose.pin.x} {first_pose.pin.y}) scale({@meter})">
      <PracticeSite/>
    </g>
    <g transform="translate({@pose.pin.x} {@pose.pin.y}) scale({@zoom})">
      <Sweeps arm={@arm} line={2.0 / @zoom}/>

      // A piece follows the pointer outside the stage only if it hears the moves as well as the
      // press. So each has an empty on.pointermove, and the moves bubble up to the <svg>.
      <g
        class="piece"
        transform="rotate({@pose.base})"
        on.pointerdown={take_hold(:base, event)}
        on.pointermove={}
      >
        <BaseArt base={@base}/>
      </g>
      <g
        class="piece"
        transform="rotate({@pose.arm})"
        on.pointerdown={take_hold(:arm, event)}
        on.pointermove={}
      >
        <ArmArt arm={@arm} plan={plan}/>
      </g>
    </g>
  </svg>
}

// The ground that each load may cover as the arm goes around, and the circle that its mark traces.
view Sweeps(arm: Arm, line: F64) {
  for band in arm.bands.reversed() {
    <circle
      class="swept"
      r={(arm.body_end() + band.to) / 2.0}
      fill="none"
      stroke={colors.of_load(band.loads[0])}
      stroke-width={band.to - arm.body_end()}
      stroke-opacity="0.07"
    />
  }
  for badge in arm.badges.reversed() {
    if arm.badges.any(other => other.mark == badge.mark and other.load < badge.load) { continue }
    <circle
      class="sweep"
      r={badge.mark}
      fill="none"
      stroke={colors.of_load(badge.load)}
      stroke-width={line}
      stroke-dasharray="{line * 4.0} {line * 2.5}"
    />
  }
}
