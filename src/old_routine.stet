// Calls the old valuation in legacy/valuation.py. old_routine.py answers the port.
import ./movement { Books, Movement }

pub port OldRoutine {
  // Returns an item's books after each of its movements. The old routine's errors compound, so its
  // figures can outgrow a Money. The list then stops short, before the first that doesn't fit.
  value(movements: [Movement]) readonly -> List<Books>
    guarded claim result.size <= movements.size
}
