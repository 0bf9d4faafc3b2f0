// A slider that a finger can scroll past. The browser moves the thumb as soon as one lands, before
// anybody can tell whether it has come to set the slider or to scroll.
import browser
import ../console/stops { Stops }

pub view RangeInput(setting: Int, stops: Stops, on.set: Int, ...input) {
  var finger = Finger.lifted

  fn land(press: PointerEvent) {
    @finger = if press.touch or press.pen {
      :landed(press.client_x, press.client_y, none)
    } else {
      :lifted
    }
  }

  <input
    type="range"
    min={stops.least}
    max={stops.most}
    step={stops.step}
    value={setting}
    on.input={if @finger.allows(value) { on.set(value) }}
    on.pointerdown={land(event)}
    on.touchstart={if catches_a_glide(event.handle) { @finger = :scrolling }}
    on.pointermove={@finger.move_to(event.client_x, event.client_y)}
    on.pointerup={if @finger.lift() is some(tapped) { on.set(tapped) }}
    on.pointercancel={@finger = :scrolling}
    on.touchend={@finger = :lifted}
    on.touchcancel={@finger = :lifted}
    ...
  />
}

// A touch that can't be canceled has landed on a page that's still gliding, and only stops it.
fn catches_a_glide(touch: EventHandle) -> Bool { browser.event_of(touch)?.cancelable == false }

// What a finger on the slider is doing. While it has only landed, the value that's under it is held
// back.
type Finger = lifted | landed(x: F64, y: F64, held: Int?) | sliding | scrolling

// In pixels. A finger that has moved less than this hasn't yet shown which way it's going.
const wobble = 8.0

// The way that it first goes holds until it's lifted.
fn Finger.move_to(edit self, x: F64, y: F64) {
  :landed(from_x, from_y, _) = self else return
  (sideways, upright) = ((x - from_x).abs(), (y - from_y).abs())
  if max(sideways, upright) < wobble { return }
  self = if sideways > upright { :sliding } else { :scrolling }
}

// Takes a value that the browser has moved the thumb to, and returns whether to set it now.
fn Finger.allows(edit self, value: Int) -> Bool {
  if self is :landed(x, y, _) { self = :landed(x, y, value) }
  self is :lifted | :sliding
}

// Returns the value that was tapped, if this was a tap.
fn Finger.lift(edit self) -> Int? {
  :landed(_, _, held) = replace(edit self, :lifted) else return none
  held
}

test "a finger that wobbles still taps, and one that goes up and comes back sets nothing" {
  (down, tapped) = each((3.0, some(250)), (-40.0, none))
  var finger = Finger.landed(100.0, 100.0, none)
  expect not finger.allows(250)
  finger.move_to(102.0, 100.0 + down)
  finger.move_to(104.0, 100.0)
  expect not finger.allows(250)
  expect finger.lift() == tapped and finger == :lifted
}
