// The fingers that are on the slab. One steers, but a second calls the step off.

pub type Touch { fingers: Set<Int> = Set(), is_called_off: Bool = false }
  // Two fingers never steer, and they don't spoil the touch that comes after theirs.
  claim if @fingers.size > 1 { @is_called_off }
  claim if @fingers.is_empty() { not @is_called_off }

pub fn Touch.new() -> Touch {
  claim result.fingers.is_empty()

  Touch {}
}

// Whether this finger aims, and would step if it were lifted.
pub fn Touch.is_steered_by(self, finger: Int) -> Bool {
  claim result == (@fingers.has(finger) and @fingers.size == 1 and not @is_called_off)

  @fingers.has(finger) and not @is_called_off
}

pub fn Touch.put_down(edit self, finger: Int) {
  claim every other: Int {
    @fingers.has(other) == (other == finger or (old @fingers).has(other))
  }

  claim @is_called_off == (old @is_called_off or @fingers.size > 1)

  _ = @fingers.add(finger)
  if @fingers.size > 1 { @is_called_off = true }
}

pub fn Touch.lift(edit self, finger: Int) {
  claim every other: Int {
    @fingers.has(other) == (other != finger and (old @fingers).has(other))
  }

  // A finger that's left behind by another doesn't take over.
  claim @is_called_off == (old @is_called_off and not @fingers.is_empty())

  _ = @fingers.swap_remove(finger)
  if @fingers.is_empty() { @is_called_off = false }
}
