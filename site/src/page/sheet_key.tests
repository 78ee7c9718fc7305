import random
import ../helpers/random_styles { random_joins }
import ../helpers/styles { look }
import ../rules/looks
import ../rules/scalp { columns, lock_count }
import ../rules/style { Section }
import ./words

fn spelled(hair: Hair) -> Text {
  letters(hair).map(letter => Text(words.letter(letter.section))).sorted().join("")
}

test "each tendril has a letter of its own" {
  expect spelled(look("Confluence")) == "ABCC"
  expect spelled(look("Ballerina")) == "ABB"
  expect spelled(look("Harvest Crown")) == "ABCC"
}

// The lowest number in each lock's patch, found by passing numbers across sides until none changes.
fn patch_numbers(hair: Hair) -> List<Int> {
  var numbers = List.filled_by(lock_count, lock => Int(lock))
  loop {
    before = copy numbers
    for lock in 0..lock_count {
      for next in [if lock % columns == columns - 1 { lock } else { lock + 1 }, lock + columns] {
        if next >= lock_count or hair.locks[next].section != hair.locks[lock].section { continue }
        numbers[lock] = min(numbers[lock], numbers[next])
        numbers[next] = numbers[lock]
      }
    }

    if numbers == before { return numbers }
  }
}

fn expect_lettered(hair: Hair) {
  (numbers, found) = (patch_numbers(hair), letters(hair))
  under = found.map(letter => chart_layout.lock_at(letter.at) else panic("it's on the scalp"))
  expect under.map(lock => numbers[lock]).sorted()
    == List.filled_by(lock_count, lock => Int(lock)).filter(lock => numbers[lock] == lock)
  for i, letter in found {
    expect letter.section == hair.locks[under[i]].section and letter.size >= full_size / 2.0

    // A letter fits in a square of its size.
    for other in found[..i] {
      gap = other.at - letter.at
      expect max(gap.x.abs(), gap.y.abs()) > (letter.size + other.size) / 2.0 - 0.001
    }
  }
}

test "however the scalp is divided, each patch has one letter, which touches no other" (seed: u64) {
  set_time_limit(120s)
  var rng = random.new(seed), hair = random_joins(seed)
  for _ in 0..rng.below([4, 40, 400][rng.below(3)]) {
    hair.brush([rng.below(lock_count)], rng.below(hair.sections.size))
  }

  expect_lettered(hair)
}

test "locks that meet only at a corner are patches of their own" {
  var hair = Hair(60)
  squares = hair.locks_of(0).filter(lock => (lock + lock / columns) % 2 == 0)
  expect hair.add_section(squares, Section {})
  expect letters(hair).size == lock_count
  expect_lettered(hair)
}

// A capital is about 0.7 of its font's size each way.
test "in every look, the letters are of full size, and no parting runs through one" {
  for style in looks.all() {
    expect_lettered(style.hair)
    for letter in letters(style.hair) {
      expect letter.size == full_size
      for (from, to) in chart_layout.partings(style.hair) {
        for step in 0..=10 {
          gap = from.mix(to, F64(step) / 10.0) - letter.at
          expect (style.title, max(gap.x.abs(), gap.y.abs()) > 0.35 * letter.size)
            == (style.title, true)
        }
      }
    }
  }
}
