import ./views/bench { Bench }
import ./views/counter { Counter }

view Page() {
  <div class="shop light">
    <header><h1>"Gift Wrap a Giraffe"</h1></header>
    <main><Counter/><Bench/></main>
  </div>
}
