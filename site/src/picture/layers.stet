// Decides what covers what.
//
// The cape and the head are each drawn whole, so every piece of hair goes behind both, between
// them, or in front of both. Within a layer, pieces are painted from the far to the near.
import ../shape/body { cape, neck, skull }
import ../shape/path { Point }
import ./camera { Camera }
import ./marks { Mark }

pub type Layer = behind | between | in_front

pub data Piece { layer: Layer, nearness: F64, marks: List<Mark> }

pub fn layer_at(at: Point, view: Camera) -> Layer {
  is_before_head = view.facing(skull.outward(at)) > 0.0
  if at.y > -9.0 {
    return if is_before_head { :in_front } else { :behind }
  }

  trunk = if at.y > -16.0 { neck } else { cape }
  if view.facing(trunk.outward(at)) < 0.0 { return :behind }
  is_below_chin = view.project(at).y > 13.0
  if is_before_head or is_below_chin { :in_front } else { :between }
}

// Hair that lies on the skull is ordered by how high it lies, and stays next to the head.
pub fn nearness_on_skull(layer: Layer, lift: F64) -> F64 {
  if layer == :behind { 1000.0 - lift } else { lift - 1000.0 }
}

// An ear covers the hair that's combed flat behind it, and is covered by any that hangs.
pub const nearness_of_ears = -500.0

// Loose hair lies under any bundle that rests on it, unless it has floated well clear.
pub fn nearness_when_loose(layer: Layer, depth: F64, lift: F64) -> F64 {
  depth + (7.0 * lift - 24.0) * (if layer == :behind { -1.0 } else { 1.0 })
}

// The marks of each layer, in the order that they're painted.
pub data Stack { behind: List<Mark> = [], between: List<Mark> = [], in_front: List<Mark> = [] }

pub fn Stack.of(take pieces: List<Piece>) -> Stack {
  var stack = Stack {}
  pieces.sort_by(piece => piece.nearness)
  for piece in take pieces {
    Piece { layer, marks, .. } = take piece
    match layer {
      :behind => stack.behind.append(marks)
      :between => stack.between.append(marks)
      :in_front => stack.in_front.append(marks)
    }
  }

  stack
}
