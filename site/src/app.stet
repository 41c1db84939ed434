import widgets/tabs
import ./views/bench { Bench }
import ./views/counter { Counter }
import ./views/help { Help }
import ./views/keys
import ./views/shelf { Shelf }

view Page() {
  <main class="shop light" on.keydown={keys.press(event)}>
    <header>
      <h1>"Gift Wrap a Giraffe"</h1>
      <Shelf/>
      <Help/>
    </header>
    <tabs.Panel id="shelf" class="floor"><Counter/><Bench/></tabs.Panel>
  </main>
}
