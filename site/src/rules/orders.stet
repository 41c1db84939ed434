// The walk-in orders. Grade and number settle everything about one.
import json { Json }
import ./figures { Figure }

pub const last_number = 200

pub type Number = Int where 1 <= it <= last_number

pub table Grade | title: Str {
  easy          | "Easy"
  medium        | "Medium"
  hard          | "Hard"
}

Grade is Json

pub fn Grade.figures(self) -> [Figure] {
  match self {
    :easy => figures.small
    :medium => figures.middling
    :hard => figures.large
  }
}

pub data Order { grade: Grade, number: Number }
Order is Json

pub fn Grade.orders(self) -> List<Order> {
  List.filled_by(last_number, i => Order { grade: self, number: i + 1 })
}

pub fn Order.title(self) -> Text { "{@grade.title} {@number}" }

pub fn Order.figure(self) -> Figure {
  choices = @grade.figures()
  choices[(@number - 1) % choices.size]
}
