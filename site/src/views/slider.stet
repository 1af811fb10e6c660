// The browser's slider, with its keys but not its handling of the pointer. That jumps to a finger
// that's only scrolling past, and centers the thumb on a press that was meant to hold it.
import ../rules/press { Press }
import ../state/clicks
import ./pointer { pixel_of }

// As slider.css has it.
const thumb_pixels = 16.0

// `before` is the slider's value when the pointer came down.
data Grip { pointer: Int, press: Press, before: Int }

// on.slide gives each value on the way. Then comes on.let_go, or if the press is cut short,
// on.abandon with the value that it began at. A shortcut can change the `subject` at any time, as
// by opening another corner. That ends any press, with just on.new_subject.
pub view Slider(
  id: Literal,
  figure: Int,
  least: Int,
  most: Int,
  step: Int = 1,
  subject: Int = 0,
  on.slide: Int,
  on.let_go,
  on.abandon: Int,
  on.new_subject,
  ...input,
) {
  var grip: Grip? = none

  task start_afresh {
    restart on subject

    @grip = none
    on.new_subject()
  }

  fn slide_to(event: PointerEvent) {
    share = (event.x - thumb_pixels / 2.0) / (event.width - thumb_pixels)
    steps = (most - least) / step
    on.slide(least + step * (share * F64(steps)).round().to_int_clamped(0, steps))
  }

  fn is_on_thumb(event: PointerEvent) -> Bool {
    left = (event.width - thumb_pixels) * F64(figure - least) / F64(most - least)

    // The thumb is drawn on whole pixels.
    left - 1.0 <= event.x <= left + thumb_pixels + 1.0
  }

  fn take_hold(event: PointerEvent) {
    // A second finger makes it a pinch.
    if @grip is not none { return abandon() }
    if event.button != 0 { return }

    can_scroll = event.touch or event.pen
    is_aimed = not is_on_thumb(event)
    if is_aimed and clicks.is_second_click(event, can_scroll) { return }

    press = Press(pixel_of(event), can_scroll, is_aimed)
    @grip = Grip { pointer: event.id, press, before: figure }
    if not can_scroll { Window.focus(id) }
    follow(event)
  }

  fn follow(event: PointerEvent) {
    if edit @grip is some(grip) and grip.pointer == event.id {
      grip.press.move_to(pixel_of(event))
      if grip.press.stage == :sliding { slide_to(event) }
    }
  }

  fn let_go(event: PointerEvent) {
    held = @grip.take() else return
    if held.press.stage == :tapping { slide_to(event) }
    if held.press.stage != :waiting { on.let_go() }
  }

  fn abandon() {
    if @grip.take() is some(held) { on.abandon(held.before) }
  }

  <input
    type="range"
    id={id}
    min={least}
    max={most}
    step={step}
    value={figure}
    on.input={on.slide(value)}
    on.change={
      on.slide(value)
      on.let_go()
    }
    on.mousedown={event.prevent_default()}
    on.pointerdown={take_hold(event)}
    on.pointermove={follow(event)}
    on.pointerup={let_go(event)}
    on.pointercancel={abandon()}
    on.lostpointercapture={abandon()}
    ...
  />
}
