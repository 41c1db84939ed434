import widgets/tabs
import ./state/game
import ./state/saves
import ./views/bench { Bench }
import ./views/counter { Counter }
import ./views/help { Help }
import ./views/keys
import ./views/lost_work { LostWork }
import ./views/order_book { OrderBook }
import ./views/shelf { Shelf }

// Nothing else on the page writes to storage, so every saved star comes by way of
// `Progress.record`.
claim never uses Storage.set except [saves.save, saves.visit]

view Page() {
  <main class="shop light" on.keydown={keys.press(event)}>
    <header>
      <h1>"Gift Wrap a Giraffe"</h1>
      <Shelf/>
      <Help/>
    </header>
    <tabs.Panel id="shelf" class="room">
      if saves.has_lost_work { <LostWork/> }
      if game.job is :order(order) { <OrderBook order={order}/> }
      <div class="floor"><Counter/><Bench/></div>
    </tabs.Panel>
  </main>
}
