import ./views/counts { Counts }
import ./views/mat { Mat }
import ./views/stage { Stage }

view Page() {
  <div class="shop light">
    <header><h1>"Gift Wrap a Giraffe"</h1></header>
    <main>
      <section class="counter"><div class="window"><Stage/><Counts/></div></section>
      <section class="bench"><div class="mat"><Mat/></div></section>
    </main>
  </div>
}
