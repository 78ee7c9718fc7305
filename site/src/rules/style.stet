// A hairstyle: which section each lock grows from, how long it is, and each section's steps.
import json { Json }
import ./colors { Complexion, Dye }
import ./joins
import ./scalp { lock_count }
import ./steps { Step }

pub const most_sections = 8
pub const most_steps = 8
pub const shortest = 5
pub const longest = 150

pub type Centimeters = Int where shortest <= it <= longest
pub type Percent = Int where 0 <= it <= 100
pub type Chain = List<Step> where it.size <= most_steps

pub data Section { steps: Chain = [], is_tucked: Bool = false }
pub data Lock { section: Size, length: Centimeters }

pub data Style {
  title: Text = "",
  hair: Hair,
  curl: Percent = 0,
  gravity: Percent = 100,
  dye: Dye = :copper,
  complexion: Complexion = :fair,
}

// A lock names its one section, and that section always exists.
pub type Hair { pub readonly locks: List<Lock>, pub readonly sections: List<Section> }
  claim @locks.size == lock_count
  claim 1 <= @sections.size <= most_sections
  claim every lock in @locks { lock.section < @sections.size }
  // A section is named by one Join at most, and is never joined to itself, even through others.
  claim joins.name_real_sections(@sections)
  claim joins.name_each_once(@sections)
  claim not joins.have_a_circle(@sections)

pub Section is Json
pub Lock is Json
pub Hair is Json
pub Style is Json

pub fn Hair.new(length: Centimeters) -> Hair {
  claim result.locks.all(lock => lock.length == length) and result.sections == [Section {}]

  Hair { locks: List.filled(lock_count, Lock { section: 0, length }), sections: [Section {}] }
}

// The locks that grow from a section. A lock is in the list of its own section, and in no other.
pub fn Hair.locks_of(self, section: Size) -> List<Int> {
  claim every lock in 0..lock_count { result.has(lock) == (@locks[lock].section == section) }
  claim every lock in result { 0 <= lock < lock_count }
  claim every i in 1..result.size { result[i - 1] < result[i] }

  var found = List<Int>()
  for number, lock in @locks {
    if lock.section == section { found.push(number) }
  }

  found
}

pub spec fn have_same_lengths(a: Hair, b: Hair) -> Bool {
  every lock in 0..lock_count { a.locks[lock].length == b.locks[lock].length }
}

// Moves the chosen locks into a section, from wherever they were.
pub fn Hair.brush(edit self, chosen: [Int], section: Size) {
  require section < @sections.size
  claim have_same_lengths(self, old self) and @sections == old @sections
  claim every lock in 0..lock_count {
    @locks[lock].section == if chosen.has(lock) { section } else { (old @locks)[lock].section }
  }

  @locks = List.filled_by(lock_count, number => {
    lock = @locks[number]
    if chosen.has(number) { Lock { ..lock, section } } else { lock }
  })
}

// Makes the chosen locks a new last section. Returns false if there's no room for one.
// allow(slow-guard): a section has eight steps at most.
pub fn Hair.add_section(edit self, chosen: [Int], section: Section) -> Bool {
  require section.steps.all(step => step.named().is_empty())
  claim result == (old @sections.size < most_sections)
  claim have_same_lengths(self, old self)
  claim if result { @sections == old @sections + [section] } else { identical(self, old self) }
  claim if result {
    every lock, before in old @locks {
      @locks[lock].section == if chosen.has(lock) { old @sections.size } else { before.section }
    }
  }

  if @sections.size == most_sections { return false }
  @sections.push(section)
  @brush(chosen, @sections.size - 1)
  true
}

// Removes a section. Its locks join the one before it, or the next if it's the first. Any Join
// that named it no longer does.
pub fn Hair.remove_section(edit self, section: Size) {
  require section < @sections.size and @sections.size > 1
  claim have_same_lengths(self, old self)
  claim @sections.size == old @sections.size - 1
  claim every index, kept in @sections {
    kept == (old @sections)[if index < section { index } else { index + 1 }].without(section)
  }

  claim every lock, before in old @locks {
    @locks[lock].section
      == if before.section == section {
        max(section - 1, 0)
      } else if before.section > section {
        before.section - 1
      } else {
        before.section
      }
  }

  // The later sections get new numbers, but no lock of theirs ends up with another's steps.
  claim every lock, before in old @locks {
    before.section == section
      or @sections[@locks[lock].section] == (old @sections)[before.section].without(section)
  }

  @locks = @locks.map(lock => {
    moves_up = lock.section >= section and lock.section > 0
    if moves_up { Lock { ..lock, section: lock.section - 1 } } else { lock }
  })

  _ = @sections.remove(section)
  @sections = @sections.map(kept => kept.without(section))
  proof joins.removal_makes_no_circle(old @sections, @sections, section)
}

// Cuts or grows the locks of one section. Nothing else changes the length of a lock.
pub fn Hair.set_length(edit self, section: Size, length: Centimeters) {
  claim @sections == old @sections
  claim every number, before in old @locks {
    @locks[number] == if before.section == section { Lock { section, length } } else { before }
  }

  @locks = @locks.map(lock => if lock.section == section { Lock { section, length } } else { lock })
}

// allow(slow-guard): there are eight sections at most, and this runs once for each edit.
pub fn Hair.set_section(edit self, index: Size, section: Section) {
  require index < @sections.size
  require joins.are_sound(replaced(@sections, index, section))
  claim @locks == old @locks and @sections[index] == section
  claim @sections.size == old @sections.size
  claim every other, before in old @sections { other == index or @sections[other] == before }

  @sections[index] = section
}

fn replaced(sections: [Section], index: Size, section: Section) -> List<Section> {
  List.filled_by(sections.size, other => if other == index { section } else { sections[other] })
}

pub fn Section.without(self, removed: Size) -> Section {
  claim result == Section { ..self, steps: result.steps } and result.steps.size == @steps.size
  claim every index, step in @steps { result.steps[index] == step.without(removed) }

  Section { ..self, steps: @steps.map(step => step.without(removed)) }
}

pub fn Section.add_step(edit self, step: Step) {
  require @steps.size < most_steps
  claim @steps == old @steps + [step]

  // A Coil ticks "Tuck in the ends", since loose ends would spill over a new bun and hide it.
  claim @is_tucked == (old @is_tucked or step is :coil(_))

  @steps.push(step)
  if step is :coil(_) { @is_tucked = true }
}

pub fn Section.remove_step(edit self, index: Size) {
  require index < @steps.size
  spec was_only_coil = every number, step in old @steps { (step is :coil(_)) == (number == index) }
  claim @steps == (old @steps)[..index] + (old @steps)[index + 1..]

  // The only Coil takes the tick with it, and any other step leaves it alone.
  claim @is_tucked == (old @is_tucked and not was_only_coil)

  removed = @steps.remove(index)
  if removed is :coil(_) and not @steps.any(step => step is :coil(_)) { @is_tucked = false }
}

pub fn Section.mirrored(self) -> Section {
  claim result == Section { ..self, steps: result.steps } and result.steps.size == @steps.size
  claim every index, step in @steps { result.steps[index] == step.mirrored() }

  Section { ..self, steps: @steps.map(step => step.mirrored()) }
}
