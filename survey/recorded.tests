// A seed plays the same games in every version. These checksums were recorded from the engine as it
// was before any tuning (commit 295bafa), so don't record them again to make a change pass.
import crc
import ../engine/compiler { compile }
import ../game/grid { Grid }
import ../game/rules { Block, Flip, Pattern, Rules, Stones, WhenStuck }
import ../game/style { Styles }
import ./runner { Plan, extract, survey }

// Mixes each way to win with each way to block, to flip and to be stuck.
fn variations(board: Grid) -> List<Rules> {
  cells = board.cells()
  ways_to_win: List<List<Pattern>> = [
    [],
    board.lines(4, :with_diagonals),
    board.lines(5, :hexagonal)
      + cells[..3].map(cell => Pattern { cells: [cell], only_for: :second }),
  ]

  ways_to_block: List<List<Block>> = [
    [],
    board.gravity(),
    board.neighbor_blocks(:opposing_stone, :orthogonal),
  ]

  sandwiches = board.sandwich_flips(:with_diagonals)
  ways_to_flip: List<List<Flip>> = [
    [],
    board.neighbor_flips(:hexagonal),
    sandwiches,
    sandwiches[1..],
  ]

  var all = List<Rules>()
  for patterns in ways_to_win {
    for blocks in ways_to_block {
      for flips in ways_to_flip {
        for when_stuck in WhenStuck.all {
          all.push(Rules { cells, patterns, blocks, flips, when_stuck, passes: all.size % 3 == 0 })
        }
      }
    }
  }

  start: Stones = Map.of_pairs([("b2", :first), ("c3", :first), ("b3", :second), ("c2", :second)])
  for flips in ways_to_flip[1..] {
    all.push(Rules { cells, flips, start, must_flip: true, passes: true, when_stuck: :most_stones })
  }

  all
}

fn checksum(board: Grid, games: Size = 6000, styles: Styles = Styles {}) -> u32 {
  var record = ""
  for seed, game_rules in variations(board) {
    (game, plan) = (compile(game_rules), Plan { games, seed, styles })
    for opening in survey(game, plan).openings {
      tally = opening.tally
      record.add("{opening.cell} {tally.first_wins} {tally.second_wins} {tally.draws}")
      for count in tally.lengths { record.add(" {count}") }
    }

    record.add(extract(game, plan, 40 * seed % games).moves.join(" "))
  }

  crc.crc32(0, record)
}

test "surveys and extracted games are as they were first recorded" {
  set_time_limit(120s)
  (board, recorded) = each(
    (Grid(4, 4), 111_213_465),
    (Grid(6, 5), 3_611_543_114),
    (Grid.drawn(["  ...", " ....", ".....", "....", "..."]), 829_437_431),
  )
  expect checksum(board) == recorded
}

// This was recorded when styles were added.
test "the games of a careful player and a greedy one are as they were first recorded" {
  set_time_limit(120s)
  expect checksum(Grid(4, 4), 3, Styles { first: :careful, second: :greedy }) == 182_309_007
}
