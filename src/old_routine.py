"""The Python side of old_routine.stet, which converts to and from the old routine's tuples."""
from decimal import Decimal

from stet import Books, Movement
from valuation import value_stock


def to_cents(amount: Decimal) -> int:
    return int(amount.scaleb(2))


def from_cents(cents: int) -> Decimal:
    return Decimal(cents).scaleb(-2)


def as_tuple(movement: Movement) -> tuple[str, int, int]:
    match movement:
        case Movement.delivery(quantity, cost, _):
            return "delivery", quantity, to_cents(cost)
        case Movement.sale(quantity):
            return "sale", quantity, 0
        case Movement.supplier_return(quantity, credit, _):
            return "return", quantity, to_cents(credit)
        case Movement.freight(bill, _):
            return "freight", 0, to_cents(bill)


def value(movements: list[Movement]) -> list[Books]:
    history = []
    for figures in value_stock(map(as_tuple, movements)):
        if any(figure.bit_length() >= 64 for figure in figures):
            break
        quantity, stock_value, goods_gone = figures
        history.append(Books(quantity, from_cents(stock_value), from_cents(goods_gone)))
    return history
