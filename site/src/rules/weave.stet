// The over-and-under sequence of a braid, and what each pass of it does to the strands.
//
// A braid's strands lie side by side in slots, which are numbered from the left as one faces it.
// A pass takes the outermost strand on one side, and carries it inward across its neighbors.
import json { Json }

pub const most_lays = 3

pub type Lay = over | under
pub type Side = left | right

// The left strand is carried by the lays in `left`, then the right one by those in `right`, and so
// on. Both end in the same slot, which fixes the number of strands and holds the braid together.
pub data Weave { left: List<Lay>, right: List<Lay> }
  where 1 <= left.size <= most_lays and right.size <= most_lays

pub Lay is Json
pub Weave is Json

// What one strand does in one pass. Where two cross, the one with the higher level is on top.
pub data Track { from: Int, to: Int, level: Int }

pub table Pattern | label: Str     | left: List<Lay> | right: List<Lay> {
  classic         | "Three-strand" | [:over]         | [:over]
  dutch           | "Dutch"        | [:under]        | [:under]
  four            | "Four-strand"  | [:over]         | [:under, :over]
  five            | "Five-strand"  | [:over, :under] | [:over, :under]
  fishtail        | "Fishtail"     | [:over, :over]  | [:over, :over]
  rope            | "Rope"         | [:over]         | []
}

pub fn Pattern.weave(self) -> Weave { Weave { left: @left, right: @right } }

pub fn Weave.strands(self) -> Int { @left.size + @right.size + 1 }

pub fn Weave.lays(self, side: Side) -> read List<Lay> {
  if side == :left { @left } else { @right }
}

// The sides take turns, starting from the left. A rope is worked from the left alone.
pub fn Weave.side(self, pass: Size) -> Side {
  claim (result == :right) == (pass % 2 == 1 and @right.size > 0)

  if pass % 2 == 0 or @right.is_empty() { :left } else { :right }
}

// The slot that's this many places in from one side.
pub fn Weave.slot(self, side: Side, inward: Int) -> Int {
  claim result == if side == :left { inward } else { @left.size + @right.size - inward }

  if side == :left { inward } else { @strands() - 1 - inward }
}

// The track of the strand that begins a pass in `slot`.
pub fn Weave.track(self, pass: Size, slot: Int) -> Track {
  require 0 <= slot < @strands()
  claim result.from == slot and 0 <= result.to < @strands()

  side = @side(pass)
  lays = @lays(side)
  inward = @slot(side, slot)
  if inward == 0 {
    return Track { from: slot, to: @slot(side, lays.size), level: 0 }
  }

  if inward > lays.size { return Track { from: slot, to: slot, level: 0 } }
  level = if lays[inward - 1] == :over { -1 } else { 1 }
  Track { from: slot, to: @slot(side, inward - 1), level }
}

spec fn cross(a: Track, b: Track) -> Bool { (a.from < b.from) != (a.to < b.to) }

// The carried strand crosses each neighbor that the sequence names, on the side that it names.
pub proof fn follows_the_sequence(weave: Weave, pass: Size, nth: Size) {
  spec side = weave.side(pass)
  spec lays = if side == :left { weave.left } else { weave.right }

  require nth < lays.size

  spec carried = weave.track(pass, weave.slot(side, 0))
  spec neighbor = weave.track(pass, weave.slot(side, nth + 1))
  claim cross(carried, neighbor)
  claim if lays[nth] == :over {
    carried.level > neighbor.level
  } else {
    carried.level < neighbor.level
  }
}

// No strand is lost in another, and none cross but those that the sequence names.
pub proof fn does_nothing_else(weave: Weave, pass: Size, near: Size, far: Size) {
  require near < far < weave.strands()

  spec side = weave.side(pass)
  spec a = weave.track(pass, weave.slot(side, near))
  spec b = weave.track(pass, weave.slot(side, far))
  claim a.to != b.to
  claim if cross(a, b) { near == 0 and far <= weave.lays(side).size }
}

// The same weave with one over changed to an under, or the reverse.
pub fn Weave.flipped(self, side: Side, nth: Size) -> Weave {
  var lays = copy @lays(side)
  lays[nth] = if lays[nth] == :over { :under } else { :over }
  if side == :left {
    Weave { left: lays, right: @right }
  } else {
    Weave { left: @left, right: lays }
  }
}

pub fn Weave.pattern(self) -> Pattern? { Pattern.all.first_where(it => it.weave() == self) }

// The sequence in words, such as "left over, right under over".
pub fn Weave.sequence(self) -> Text {
  left = "left {@left.map(lay => Text(lay.name)).join(" ")}"
  if @right.is_empty() { return left }
  "{left}, right {@right.map(lay => Text(lay.name)).join(" ")}"
}
