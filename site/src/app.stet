import widgets/tabs
import ./views/bench { Bench }
import ./views/counter { Counter }
import ./views/shelf { Shelf }

view Page() {
  <main class="shop light">
    <header>
      <h1>"Gift Wrap a Giraffe"</h1>
      <Shelf/>
    </header>
    <tabs.Panel id="shelf" class="floor"><Counter/><Bench/></tabs.Panel>
  </main>
}
