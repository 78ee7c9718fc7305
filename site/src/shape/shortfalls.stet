// Which sections are too short for a step, and by how much. Grow's offers start from these.
import ../rules/ledger { Bill }
import ../rules/style { Hair }
import ./billing

// A section that's too short for a step. Locks of `needed` centimeters would have finished it, if
// the braids before it kept their passes.
pub data Shortfall { section: Size, needed: Int }

// The sections that have a lock which can't pay these bills from what it `had`, leaving out the
// locks that are `excused`.
pub fn find(
  hair: Hair,
  members: [Int],
  had: [Size],
  bills: [Bill],
  excused: [Int],
) -> List<Shortfall> {
  var found = List<Shortfall>()
  for section in 0..style.most_sections {
    var needed = 0, is_short = false
    for member, lock in members {
      if hair.locks[lock].section != section or excused.has(lock) { continue }
      missing = billing.owed(bills, member) - had[member]
      needed = max(needed, missing + ledger.millimeters(hair.locks[lock].length))
      if missing > 0 { is_short = true }
    }

    if is_short {
      found.push(Shortfall { section, needed: ledger.centimeters_to_cover(needed) })
    }
  }

  found
}
