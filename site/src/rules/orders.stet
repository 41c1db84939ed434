// The walk-in orders. Grade and number settle everything about one.
import json { Json }
import ./figures { Figure }

pub const last_number = 200

pub type Number = Int where 1 <= it <= last_number

pub fn parse_number(typed: Str) -> Number? { Number.of(try typed.trim().parse_digits(10)) }

pub table Grade | title: Str {
  easy          | "Easy"
  medium        | "Medium"
  hard          | "Hard"
}

Grade is Json

pub fn Grade.figures(self) -> [Figure] {
  match self {
    :easy => figures.small
    :medium => figures.middling
    :hard => figures.large
  }
}

pub data Order { grade: Grade, number: Number }
Order is Json

pub fn Grade.orders(self) -> List<Order> {
  List.filled_by(last_number, i => Order { grade: self, number: i + 1 })
}

pub fn Order.title(self) -> Text { "{@grade.title} {@number}" }

// The next higher number that has no star, going round, or else simply the next.
pub fn Order.next(self, starred: [Order]) -> Order {
  claim result.grade == @grade and result != self
  claim if starred.has(result) {
    steps_between(self, result) == 1
      and every other: Order { other.grade != @grade or other == self or starred.has(other) }
  } else {
    every other: Order {
      if other.grade == @grade and 0 < steps_between(self, other) < steps_between(self, result) {
        starred.has(other)
      }
    }
  }

  for steps in 1..last_number {
    invariant every other: Order {
      if other.grade == @grade and 0 < steps_between(self, other) < steps { starred.has(other) }
    }

    if not starred.has(@ahead(steps)) { return @ahead(steps) }
  }

  @ahead(1)
}

fn Order.ahead(self, steps: Size) -> Order {
  Order { ..self, number: (@number - 1 + steps) % last_number + 1 }
}

spec fn steps_between(from: Order, to: Order) -> Int {
  if to.number >= from.number { to.number - from.number } else { to.number + 200 - from.number }
}

pub fn Order.figure(self) -> Figure {
  choices = @grade.figures()
  choices[(@number - 1) % choices.size]
}
