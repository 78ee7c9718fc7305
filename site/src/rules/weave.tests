// Braids lettered strands, and gives their order after each pass.
fn orders(weave: Weave, passes: Size) -> List<Text> {
  var order = "ABCDEFG".bytes[..weave.strands()].map(letter => "{Char(letter)}")
  var seen = List<Text>()
  for pass in 0..passes {
    before = copy order
    for slot, letter in before { order[weave.track(pass, slot).to] = letter }
    seen.push(order.join(""))
  }

  seen
}

test "three strands come home after six passes" {
  expect orders(Pattern.classic.weave(), 6) == ["BAC", "BCA", "CBA", "CAB", "ACB", "ABC"]
}

test "a fishtail carries each outer strand to the middle" {
  expect orders(Pattern.fishtail.weave(), 2) == ["BCADE", "BCEAD"]
}

test "a rope is always twisted from the left" {
  rope = Pattern.rope.weave()
  expect orders(rope, 2) == ["BA", "AB"]
  expect rope.track(0, 1).level == -1 and rope.track(1, 1).level == -1
}

test "in a flat braid, each strand goes over and under by turns" {
  weave = each(Pattern.classic, Pattern.dutch, Pattern.four, Pattern.five).weave()
  var slot = 0, was_on_top = List<Bool>()
  for pass in 0..20 {
    track = weave.track(pass, slot)
    if slot == weave.slot(weave.side(pass), 0) {
      was_on_top.append(weave.lays(weave.side(pass)).map(lay => lay == :over))
    } else if track.level != 0 {
      was_on_top.push(track.level > 0)
    }

    slot = track.to
  }

  expect was_on_top.size > 8
  for i in 1..was_on_top.size { expect was_on_top[i] != was_on_top[i - 1] }
}

test "a flip changes one word of the sequence" {
  four = Pattern.four.weave()
  expect four.sequence() == "left over, right under over"
  expect four.flipped(:right, 1).sequence() == "left over, right under under"
  expect four.flipped(:right, 1).pattern() is none
  expect Pattern.classic.weave().flipped(:left, 0).flipped(:right, 0).pattern() == some(:dutch)
  expect Pattern.rope.weave().sequence() == "left over"
}
