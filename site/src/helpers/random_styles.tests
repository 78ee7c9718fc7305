// Helpers that make a style from a seed. A change here makes other styles of the same seeds, so a
// test that needs one rare style writes it out.
import random
import ../rules/joins { Joint }
import ../rules/scalp { Spot }
import ../rules/steps { Step }
import ../rules/style { Hair, Section }
import ../rules/weave { Pattern }
import ./styles { add_steps }

// Any step but a Join, of a size that hair can often pay for.
pub fn random_step(edit rng: random.Rng) -> Step {
  spot = Spot { across: rng.below(101) - 50, back: rng.below(101) }
  weave = Pattern.all[rng.below(Pattern.all.size)].weave()
  choices: List<Step> = [
    :gather(spot), :braid(weave, 1 + rng.below(20)), :french_braid(weave, spot),
    :coil(2 + rng.below(8)), :pin(spot, rng.below(20)), :tie(2 + rng.below(20)),
  ]

  choices[rng.below(choices.size)]
}

// Two to eight sections, some of which may be empty or of mixed lengths, with Joins among their
// steps. Generated sections would seldom have enough hair to get through a Join.
pub fn random_joins(seed: u64) -> Hair {
  var rng = random.new(seed), hair = Hair(150)
  for _ in 0..=rng.below(7) {
    (from, count) = (rng.below(scalp.lock_count), rng.below(80))
    expect hair.add_section(List.filled_by(count, i => from + i), Section {})
  }

  count = hair.sections.size
  for section in 0..count {
    if rng.below(3) == 0 { hair.set_length(section, 5 + rng.below(146)) }
    steps = List.filled_by(rng.below(5), _ => {
      step = random_step(edit rng)
      if rng.below(3) > 0 { step } else { :join(step.spot() else Spot { across: 0, back: 90 }, []) }
    })

    hair.set_section(section, Section { steps, is_tucked: rng.below(2) == 0 })
  }

  hair.brush([rng.below(scalp.lock_count)], rng.below(count))
  for _ in 0..8 * count {
    (section, other) = (rng.below(count), rng.below(count))
    var next = copy hair.sections[section]
    step = rng.below(4)
    if next.steps.get(step) is not some(:join(_, _)) { continue }
    if joins.obstacle(hair.sections, Joint { section, step }, other) is not none { continue }
    next.steps[step] = next.steps[step].ticked(other, true)
    hair.set_section(section, next)
  }

  hair
}

// A random joined style in which about a third of the steps, Joins apart, are braids to the ends.
pub fn random_ticks(seed: u64) -> Hair {
  var rng = random.new(~seed), hair = random_joins(seed)
  for index in 0..hair.sections.size {
    var section = copy hair.sections[index]
    for number in 0..section.steps.size {
      if section.steps[number] is :join(_, _) or rng.below(3) > 0 { continue }
      weave = Pattern.all[rng.below(Pattern.all.size)].weave()
      section.steps[number] = :braid_to_ends(weave, 1 + rng.below(80))
    }

    hair.set_section(index, section)
  }

  hair
}

// The last section has a braid to the ends and then a French braid, among other steps. It may have
// locks of two lengths, and may first join the rest of the hair. Few random styles are like this.
pub fn random_french(seed: u64) -> Hair {
  var rng = random.new(seed), hair = Hair(30 + rng.below(40))
  expect hair.add_section(List.filled_by(1 + rng.below(190), lock => Int(lock)), Section {})
  hair.set_length(1, 25 + rng.below(40))
  if rng.below(4) == 0 { hair.brush([190], 1) }
  start = Spot { across: rng.below(101) - 50, back: rng.below(30) }
  ring = Spot { across: rng.below(101) - 50, back: 60 + rng.below(41) }
  weaves = List.filled_by(3, _ => Pattern.all[rng.below(Pattern.all.size)].weave())
  between: List<List<Step>> = [[], [], [random_step(edit rng)], [:braid_to_ends(weaves[2], 12)]]
  add_steps(edit hair, 1, [:join(start, if rng.below(3) == 0 { [0] } else { [] })])
  add_steps(edit hair, 1, [:braid_to_ends(weaves[0], 12)])
  add_steps(edit hair, 1, between[rng.below(between.size)])
  add_steps(edit hair, 1, [:french_braid(weaves[1], ring)])
  hair
}

// B and C mirror each other in locks, lengths and steps. Their locks are of two lengths, and may be
// few or many, and on one side or on both. Many of their rings are on the middle line.
pub fn random_mirrored(seed: u64) -> Hair {
  var rng = random.new(seed), hair = Hair(40 + rng.below(111))
  uneven = List.filled_by(rng.below(20), _ => Int(rng.below(scalp.lock_count)))
  expect hair.add_section(uneven + uneven.map(scalp.opposite), Section {})
  hair.set_length(1, 40 + rng.below(111))
  hair.remove_section(1)

  (spread, width) = ([2, 8, 300][rng.below(3)], [8, 16][rng.below(2)])
  var locks = List<Int>()
  for _ in 0..=rng.below(spread) {
    lock = rng.below(scalp.rows) * scalp.columns + rng.below(width)
    if not locks.has(scalp.opposite(lock)) { locks.push(lock) }
  }

  steps = List.filled_by(1 + rng.below(6), _ => {
    step = random_step(edit rng)
    ring = Spot { across: 0, back: rng.below(101) }
    choices: List<Step> = [
      step,
      step,
      step,
      step.aimed_at(ring),
      :pin(step.spot() else ring, rng.below(51)),
      :join(step.spot() else ring, []),
      :braid_to_ends(Pattern.all[rng.below(Pattern.all.size)].weave(), 12),
    ]

    choices[rng.below(choices.size)]
  })

  section = Section { steps, is_tucked: rng.below(2) == 0 }
  expect hair.add_section(locks, section)
  expect hair.add_section(locks.map(scalp.opposite), section.mirrored())
  hair
}
