import ./helpers { Event, entries_of, movements_of }
import ./movement { Movement }

fn compare(movements: [Movement]) -> Comparison { Comparison("rice", entries_of(movements)) }

test "going below zero isn't a divergence if the price doesn't change" {
  expect compare([:delivery(10, 20, ""), :sale(15), :delivery(10, 20, "")]).first_divergence()
    is none
}

test "the first divergence is kept even if the valuations meet again" {
  rice = compare([:delivery(10, 20, ""), :sale(110), :delivery(101, 303, ""), :sale(1)])
  expect rice.first_divergence() == 2
  expect List.filled_by(4, at => rice.profit_overstated(at)) == [0, 0, 100, 0]
}

test "a cheaper delivery means that the old routine understated the profit" {
  rice = compare([:delivery(10, 20, ""), :sale(20), :delivery(10, 15, "")])
  expect rice.profit_overstated(2) == -5
}

test "the new valuation carries on after the old routine's errors outgrow a Money" {
  var movements: List<Movement> = [:sale(1000), :delivery(1001, 1001, "")]
  for _ in 0..10 { movements.append([:sale(1000), :delivery(1000, 1000, "")]) }
  rice = compare(movements)
  expect rice.old_books.size < movements.size
  expect rice.first_divergence() == 1 and rice.profit_overstated(21) is none
  expect rice.steps[21].books == Books { quantity: 1, stock_value: 1, goods_gone: 11_000 }
}

test "nothing that Python answers changes the new valuation" (answer: List<Books>) {
  OldRoutine.value.answer_next(answer.first_items(2))
  rice = compare([:delivery(10, 20, ""), :sale(4)])
  expect rice.steps.map(step => step.books) == [
    Books { quantity: 10, stock_value: 20 },
    Books { quantity: 6, stock_value: 12, goods_gone: 8 },
  ]
}

test "any list has the same new valuation, whatever Python answers" (
  events: List<Event>,
  answer: List<Books>,
) {
  movements = movements_of(events)
  honest = compare(movements)
  OldRoutine.value.answer_next(answer.first_items(movements.size))
  expect compare(movements)
    == Comparison { ..honest, old_books: answer.first_items(movements.size) }
  expect honest.steps == valuation.value(honest.entries).steps
}
