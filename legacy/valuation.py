"""The old stock valuation: one moving average, whatever the sign of the count.

Its faults are what the command reports on, so don't mend them.
"""
from fractions import Fraction
from math import floor


def value_stock(movements):
    """Yields (quantity, stock value, cost of goods gone) after each of one item's movements.

    A movement is (kind, quantity, amount). All money is in whole cents.
    """
    on_hand = value = gone = 0
    average = Fraction(0)
    for kind, quantity, amount in movements:
        if kind == "delivery":
            on_hand += quantity
            value += amount
        elif kind == "sale":
            cost = floor(average * quantity + Fraction(1, 2))
            on_hand -= quantity
            value -= cost
            gone += cost
        elif kind == "return":
            on_hand -= quantity
            value -= amount
        elif kind == "freight":
            value += amount
        else:
            raise ValueError(f"unknown kind of movement: {kind}")

        if on_hand != 0:
            average = Fraction(value, on_hand)
        yield on_hand, value, gone
