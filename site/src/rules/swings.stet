// Each shift's moves under both charts, as the rows of a report.
import fields
import ./money { Money }
import ./moves { Move, Reach, sharpest, try_moves }
import ./rota { Shift }
import ./slices { Rules }
import ./timesheet { Worker }

// `size` is the most that any of the moves gains or loses.
pub data Swing { moves: List<Move>, size: Money }

pub data ShiftSwings { name: Text, shift: Shift, current: Swing, proposed: Swing }
pub ShiftSwings is fields.Fields

pub fn ShiftSwings.size(self) -> Money {
  // A shift that's sharp under just one of the charts is still sharp.
  claim result >= @current.size and result >= @proposed.size
  claim result == @current.size or result == @proposed.size

  max(@current.size, @proposed.size)
}

// Returns every shift, the sharpest first.
pub fn find_swings(
  current: Rules,
  proposed: Rules,
  workers: [Worker],
  reach: Reach,
) -> List<ShiftSwings> {
  claim result.size == workers.sum(worker => worker.rota.shifts.size)
  claim every index in 1..result.size { result[index - 1].size() >= result[index].size() }

  // Each shift is listed under its worker's name, with its own moves under each chart.
  claim every worker in workers {
    every shift in worker.rota.shifts {
      any row in result {
        (row.name, row.shift) == (worker.name, shift)
          and row.current == swing_of(try_moves(current, worker.rota, shift, reach))
          and row.proposed == swing_of(try_moves(proposed, worker.rota, shift, reach))
      }
    }
  }

  rows = workers.flat_map(worker => worker.rota.shifts.map(shift => ShiftSwings {
    name: worker.name,
    shift,
    current: swing_of(try_moves(current, worker.rota, shift, reach)),
    proposed: swing_of(try_moves(proposed, worker.rota, shift, reach)),
  }))

  rows.sorted_by(row => -row.size().units)
}

fn swing_of(moves: [Move]) -> Swing {
  claim result.moves == moves
  claim every move in moves { move.change.units.abs() <= result.size.units }
  claim result.size == 0 or any move in moves { move.change.units.abs() == result.size.units }

  Swing { moves, size: sharpest(moves)?.change.abs() else 0 }
}
