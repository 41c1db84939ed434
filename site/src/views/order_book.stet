// The controls for choosing a walk-in order.
import ../rules/orders { Grade, Order, last_number }
import ../state/game
import ../state/saves
import ./shelf { Stars }

pub view OrderBook(order: Order) {
  <section class="order-book" aria-label="Walk-in orders">
    <div class="segmented" role="group" aria-label="Grade">
      for grade in Grade.all {
        <button aria-pressed={grade == order.grade} on.click={game.choose_grade(grade)}>
          {grade.title}
        </button>
      }
    </div>
    <p class="best">"Best " <Stars count={saves.best_stars(:order(order))}/></p>
    <NumberForm order={order}/>
    <button class="next" on.click={game.choose_next_customer()}>"Next customer"</button>
  </section>
}

view NumberForm(order: Order) {
  var typed = "{order.number}"
  var is_refused = false

  // A key on the view would do this too, but the field would lose the focus.
  task follow_order {
    restart on order

    @typed = "{order.number}"
    @is_refused = false
  }

  fn open() {
    number = orders.parse_number(@typed)
    @is_refused = number is none
    game.choose(:order(Order { ..order, number: number else return }))
  }

  <form on.submit={open()}>
    <label>
      "Number"
      <input inputmode="numeric" autocomplete="off" aria-invalid={@is_refused} value={edit @typed}/>
    </label>
    <button>"Open"</button>
  </form>
  if @is_refused {
    <p class="danger" role="alert">"Type a whole number from 1 to {last_number}."</p>
  }
}
