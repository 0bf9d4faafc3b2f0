// What a finger on a slider is doing. The browser moves the thumb as soon as one lands, before
// anybody can tell whether it has come to set the slider or to scroll past it.

// While it has only landed, the value that's under it is held back.
pub type Finger = lifted | landed(x: F64, y: F64, held: Int?) | sliding | scrolling

// In pixels. A finger that has moved less than this hasn't yet shown which way it's going.
const wobble = 8.0

// The way that it first goes holds until it's lifted.
pub fn Finger.move_to(edit self, x: F64, y: F64) {
  :landed(from_x, from_y, _) = self else return
  (sideways, upright) = ((x - from_x).abs(), (y - from_y).abs())
  if max(sideways, upright) < wobble { return }
  self = if sideways > upright { :sliding } else { :scrolling }
}

// Takes a value that the browser has moved the thumb to, and returns whether to set it now.
pub fn Finger.allows(edit self, value: Int) -> Bool {
  if self is :landed(x, y, _) { self = :landed(x, y, value) }
  self is :lifted | :sliding
}

// Returns the value that was tapped, if this was a tap.
pub fn Finger.lift(edit self) -> Int? {
  :landed(_, _, held) = replace(edit self, :lifted) else return none
  held
}

test "a finger that wobbles still taps, and one that goes up and comes back sets nothing" {
  (down, tapped) = each((3.0, some(250)), (-40.0, none))
  var finger = Finger.landed(100.0, 100.0, none)
  expect not finger.allows(250)
  finger.move_to(102.0, 100.0 + down)
  finger.move_to(104.0, 100.0)
  expect not finger.allows(250)
  expect finger.lift() == tapped and finger == :lifted
}
