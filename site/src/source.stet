// Whose an order is.
import ./creation { Creation }
import ./orders { Order, orders }

// `number` is the order's position in `orders`.
pub type Source = caterers(number: Int) | own(Creation)

pub fn Source.order(self) -> read Order {
  match self {
    :caterers(number) => orders[number]
    :own(creation) => creation.order
  }
}

pub fn Source.number(self) -> Int? {
  if self is :caterers(number) { number } else { none }
}

pub fn Source.creation(self) -> Creation? {
  if self is :own(creation) { creation } else { none }
}

pub fn Source.is_draft(self) -> Bool { self is :own(creation) and creation.is_draft() }
