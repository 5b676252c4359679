// Puts the chosen cells in a plane.
import ./chooser { Chooser }
import ./half { Half, has_at }
import ./row { both, either, is_set }

// Says that a plane has gained each lane's chosen cell, and nothing else.
pub spec fn is_placed(before: [u64], after: [u64], choice: Chooser) -> Bool {
  every lane in 0..half.lanes {
    every cell in 0..after.size / half.words {
      has_at(after, cell, lane) == (has_at(before, cell, lane) or choice.chose(cell, lane))
    }
  }
}

// The same, for a range of slots in the first groups.
pub spec fn is_placing(
  before: [u64],
  after: [u64],
  choice: Chooser,
  from: Int,
  to: Int,
  groups: Int,
) -> Bool {
  every lane in 0..half.lanes {
    every cell in 0..after.size / half.words {
      has_at(after, cell, lane)
        == (has_at(before, cell, lane)
          or (choice.chose(cell, lane) and is_done(cell, choice.grouping.slots, from, to, groups)))
    }
  }
}

spec fn is_done(cell: Int, slots: Int, from: Int, to: Int, groups: Int) -> Bool {
  slots > 0 and from <= cell % slots < to and cell / slots < groups
}

pub proof fn next_group_is_done(choice: Chooser, from: Int, to: Int, group: Int) {
  spec slots = choice.grouping.slots

  require 0 <= from <= to <= slots, group >= 0

  claim every cell: Size {
    is_done(cell, slots, from, to, group + 1)
      == (is_done(cell, slots, from, to, group) or from <= cell - group * slots < to)
  }

  claim every cell: Size {
    if from <= cell - group * slots < to {
      cell / slots == group and cell % slots == cell - group * slots
    }
  }
}

// Adds the chosen cells to a plane, or else sets it to just those.
pub inline fn place(choice: Chooser, edit plane: [u64], adds: Bool) {
  claim if adds { is_placed(old plane, plane, choice) }

  slots = choice.grouping.slots
  for eight in 0..slots / 8 {
    invariant if adds {
      is_placing(old plane, plane, choice, 0, 8 * eight, choice.grouping.groups)
    }

    place_slots<8>(choice, 8 * eight, edit plane, adds)
  }

  for slot in slots - slots % 8..slots {
    invariant if adds {
      is_placing(old plane, plane, choice, 0, slot, choice.grouping.groups)
    }

    place_slots<1>(choice, slot, edit plane, adds)
  }
}

inline fn place_slots<n>(choice: Chooser, first: Size, edit plane: [u64], adds: Bool) {
  require first + n <= choice.grouping.slots
  claim if adds {
    is_placing(old plane, plane, choice, first, first + n, choice.grouping.groups)
  }

  var in_slot = [[u64(0); half.words]; n]
  for i in 0..n { in_slot[i] = half.get(choice.in_slot, first + i) }

  var at = first * half.words
  for group in 0..choice.in_group().size / half.words {
    invariant at == (group * choice.grouping.slots + first) * half.words
    invariant if adds {
      is_placing(old plane, plane, choice, first, first + n, group)
    }

    place_in_group(edit plane, at, half.get(choice.in_group(), group), in_slot, adds)
    at += choice.in_slot.size
  }
}

inline fn place_in_group<n>(
  edit plane: [u64],
  at: Int,
  lanes: Half,
  in_slot: [Half; n],
  adds: Bool,
) {
  proved require at % half.words == 0
  claim if adds {
    every lane in 0..half.lanes {
      every cell in 0..plane.size / half.words {
        i = cell - at / half.words
        has_at(plane, cell, lane)
          == (has_at(old plane, cell, lane)
            or (0 <= i < n and is_set(lanes, lane) and is_set(in_slot[i], lane)))
      }
    }
  }

  edit cells = plane[at..at + n * half.words]
  spec before = cells
  for i in 0..n {
    invariant if adds {
      every lane in 0..half.lanes {
        every j in 0..n {
          has_at(cells, j, lane)
            == (has_at(before, j, lane)
              or (j < i and is_set(lanes, lane) and is_set(in_slot[j], lane)))
        }
      }
    }

    chosen = both(lanes, in_slot[i])
    if adds {
      half.put(edit cells, i, either(half.get(cells, i), chosen))
    } else {
      half.put(edit cells, i, chosen)
    }
  }

  spec after = cells
  proof half.part_is_edited(old plane, plane, at, before, after)
}
