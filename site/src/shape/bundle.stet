// Cuts a branch of gathered hair into short slices, and places each one's strands around the spine.
import math { pi }
import ./branches { Branch }
import ./moves { Stretch }
import ./path { Point }
import ./spine { Frame, Spine }
import ./strands

// `level` is from the weave: of two strands that cross, the higher is nearer the braid's face.
pub data Strand {
  points: List<Point>,
  half_widths: List<F64>,
  level: Int = 0,
  is_crossing: Bool = false,
}

// A short piece of the bundle, such as one pass of a braid. Its strands have a point for each of
// its frames. `slots` has the strand that each member is in, and is empty if there's only one. The
// other fields are its branch's.
pub data Slice {
  frames: List<Frame>,
  strands: List<Strand>,
  slots: List<Int> = [],
  section: Size,
  first: Size,
  count: Size,
}

pub fn Slice.middle(self) -> Frame { @frames[@frames.size / 2] }

pub fn Slice.is_woven(self) -> Bool { @strands.size > 1 }

pub fn Slice.holds(self, member: Size) -> Bool { @first <= member < @first + @count }

pub fn Slice.strand_of(self, member: Size) -> Int {
  if @slots.is_empty() { 0 } else { @slots[member - @first] }
}

// The same slice, with each strand only this share as far from the spine.
pub fn Slice.narrowed(self, share: F64) -> Slice {
  narrow = @strands.map(strand => Strand {
    ..strand,
    points: List.filled_by(@frames.size, i => @frames[i].at.mix(strand.points[i], share)),
  })

  Slice { ..self, strands: narrow }
}

// `all` has every stretch of the bundle.
pub fn slices(stretch: Stretch, all: [Stretch], line: Spine, branch: Branch) -> List<Slice> {
  if stretch.texture is :woven(pass, slots) {
    is_last = not all.any(next => next.from == stretch.to and next.continues_a_braid())
    return [woven_slice(stretch, pass, slots, is_last, line, branch)]
  }

  count = ((stretch.to - stretch.from) / 2.0).ceil().to_int_clamped(1, 1000)
  List.filled_by(count, i => {
    shares = path.trace(3, share => (F64(i) + share) / F64(count))
    frames = shares.map(share => line.frame(stretch.distance(share)))
    half_widths = shares.map(share => branch.radius() * girth(stretch, share))
    Slice {
      strands: [Strand { points: frames.map(frame => frame.at), half_widths }],
      frames,
      section: branch.section,
      first: branch.first,
      count: branch.count,
    }
  })
}

fn girth(stretch: Stretch, share: F64) -> F64 {
  if stretch.texture is :bubble {
    0.75 + min(0.09 * (stretch.to - stretch.from), 0.95) * (pi * share).sin().abs().pow(0.7)
  } else {
    0.75 + 0.25 * path.ease(1.0, 4.0, stretch.distance(share))
  }
}

// The strands are pinched together where the braid ends.
fn woven_slice(
  stretch: Stretch,
  pass: strands.Pass,
  slots: [Int],
  is_last: Bool,
  line: Spine,
  branch: Branch,
) -> Slice {
  shares = path.trace(6, share => share)
  frames = shares.map(share => line.frame(stretch.distance(share)))
  pinches = shares.map(share => if is_last { path.ease(2.0, 0.0, share) } else { 1.0 })
  woven = List.filled_by(pass.weave.strands(), slot => {
    course = pass.course(slot)
    Strand {
      points: List.filled_by(shares.size, i => {
        offset = pass.offset(course, shares[i]) * pinches[i]
        frames[i].at + frames[i].right() * offset.x + frames[i].normal * offset.z
      }),
      half_widths: List.filled_by(
        shares.size,
        i => pass.half_width(course, shares[i]) * pinches[i],
      ),
      level: pass.weave.track(pass.number, slot).level,
      is_crossing: course.from != course.to,
    }
  })

  Slice {
    frames,
    strands: woven,
    slots,
    section: branch.section,
    first: branch.first,
    count: branch.count,
  }
}
