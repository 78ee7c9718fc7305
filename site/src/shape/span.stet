// The least and the most that any of some locks has, or spends, in millimeters.
pub data Span { least: Int, most: Int }

pub fn Span.of(lengths: [Int]) -> Span {
  Span { least: lengths.min() else 0, most: lengths.max() else 0 }
}
