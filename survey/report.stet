// What a survey found.
import ../game/rules { Cell }
import ./tally { Tally }

pub data Opening { cell: Cell, tally: Tally }

// There's an opening for each legal first move, in the order of the board's cells.
pub data Report { overall: Tally, openings: List<Opening> }
