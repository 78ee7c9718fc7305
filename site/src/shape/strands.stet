// The shape of a braid's strands, as if the braid were straight.
import math { pi }
import ../rules/weave { Weave }
import ./path { Point, point }

// One pass of a braid, made from a bundle of hair that has this radius. The braid starts narrow,
// and takes `opening` passes to reach its full width.
pub data Pass { weave: Weave, number: Size, radius: F64, opening: F64 = 1.0 }

fn Pass.fullness(self, share: F64) -> F64 { path.ease(-@opening, @opening, F64(@number) + share) }

// The width of one slot.
pub fn Pass.spacing(self) -> F64 {
  strands = F64(@weave.strands())
  @radius * min(1.1 * strands, 2.7) / strands
}

// How far a pass takes the braid. One that crosses more strands needs more room.
pub fn Pass.pitch(self) -> F64 {
  if @weave.right.is_empty() { return @spacing() * 1.7 }
  crossed = F64(max(@weave.left.size, @weave.right.size))
  @spacing() * (1.25 + 0.5 * (crossed - 1.0))
}

// Whether each carried strand stays on one face of the braid, as in a fishtail.
fn Pass.is_herringbone(self) -> Bool {
  (@weave.left + @weave.right).all(lay => lay == @weave.left[0])
}

// The slots that one strand is in, from the start of the last pass to the end of the next.
pub data Course { before: F64, from: F64, to: F64, after: F64, height: F64 }

pub fn Pass.course(self, slot: Int) -> Course {
  track = @weave.track(@number, slot)
  var before = slot
  for earlier in 0..@weave.strands() {
    if @number > 0 and @weave.track(@number - 1, earlier).to == slot { before = earlier }
  }

  Course {
    before: F64(before),
    from: F64(slot),
    to: F64(track.to),
    after: F64(@weave.track(@number + 1, track.to).to),
    height: if slot == @carried_slot() { @carried_height() } else { F64(track.level) },
  }
}

fn Pass.carried_slot(self) -> Int { @weave.slot(@weave.side(@number), 0) }

// The carried strand rises if it mostly goes over, but never as far as a strand that covers it.
fn Pass.carried_height(self) -> F64 {
  lays = @weave.lays(@weave.side(@number))
  0.8 * lays.sum(lay => if lay == :over { 1.0 } else { -1.0 }) / F64(lays.size)
}

// Where a strand is when `share` of the pass is done. x is to the right of the braid's middle, and
// z is toward someone who faces it.
pub fn Pass.offset(self, course: Course, share: F64) -> Point {
  // This is a Catmull-Rom curve through the strand's slots.
  Course { before, from, to, after, height } = course
  bend = 2.0 * before - 5.0 * from + 4.0 * to - after
  twist = 3.0 * (from - to) + after - before
  slot = from + 0.5 * share * (to - before + share * (bend + share * twist))
  middle = F64(@weave.strands() - 1) / 2.0
  point((slot - middle) * @spacing(), 0.0, height * 0.4 * @spacing() * (pi * share).sin())
    * @fullness(share)
}

// How much hair the strand in `slot` uses, if the pass takes the braid `pitch` further.
pub fn Pass.strand_length(self, slot: Int, pitch: F64) -> F64 {
  course = @course(slot)
  path.length(path.trace(6, share => @offset(course, share) + path.up * (pitch * share)))
}

// A strand is as wide as its slot between passes, and swells while it moves across the braid.
pub fn Pass.half_width(self, course: Course, share: F64) -> F64 {
  slots = (course.to - course.from).abs()
  swell = 0.42 * slots + (if @is_herringbone() { 0.75 * max(slots - 1.0, 0.0) } else { 0.0 })
  @spacing() * @fullness(share) * 0.5 * (1.04 + swell * (pi * share).sin())
}
