// Sets the old routine's valuation of an item beside the new one.
import ./movement { Books, Entry, Money }
import ./old_routine { OldRoutine }
import ./stock { Provisional }
import ./valuation { Step, Valuation }

pub data Comparison {
  name: Text,
  entries: List<Entry>,
  steps: List<Step>,  // There's one for each entry.
  unsettled: List<Provisional>,
  old_books: List<Books>,  // So there is here, until the old figures grow too large.
}

pub fn Comparison.new(name: Str, entries: [Entry]) -> Comparison {
  // These hold whatever Python answers.
  claim if succeeds {
    result.entries == entries and result.steps.size == entries.size
  }

  // The entries alone decide the new valuation, and whether it's refused.
  claim if succeeds { result.steps == valuation.value(entries).steps }
  claim if succeeds { result.unsettled == valuation.value(entries).unsettled }
  claim if fails refused { valuation.value(entries) fails reason and reason == refused }

  Valuation { steps, unsettled } = valuation.value(entries)
  old_books = OldRoutine.value(entries.map(entry => entry.movement))
  Comparison { name, entries, steps, unsettled, old_books }
}

// Returns the position of the last entry. An item is only listed if it has one.
pub fn Comparison.last(self) -> Int { @entries.size - 1 }

pub fn Comparison.final_step(self) -> read Step { @steps[@last()] }

// Returns none if they had grown too large.
pub fn Comparison.final_old_books(self) -> Books? { @old_books.get(@last()) }

pub fn Comparison.final_profit_overstated(self) -> Money? { @profit_overstated(@last()) }

// Returns the position of the first entry after which the two valuations differ.
pub fn Comparison.first_divergence(self) -> Int? {
  claim match result {
    some(first) => 0 <= first < @steps.size
      and not @agrees(first)
      and every at in 0..first { @agrees(at) }
    none => every at in 0..@steps.size { @agrees(at) }
  }

  for at, step in @steps {
    if @old_books.get(at) != step.books { return at }
  }

  none
}

spec fn Comparison.agrees(self, at: Int) -> Bool {
  0 <= at < min(@old_books.size, @steps.size) and @old_books[at] == @steps[at].books
}

// Returns how much more profit the old routine had shown by that entry, or none if it's too large
// to count. Both see the same takings, so they only differ in the cost of goods gone.
pub fn Comparison.profit_overstated(self, at: Int) -> Money? {
  @steps[at].books.goods_gone.checked_sub((try @old_books.get(at)).goods_gone)
}
