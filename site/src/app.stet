import ./views/stage { Stage }

view Page() {
  <div class="shop light">
    <header><h1>"Gift Wrap a Giraffe"</h1></header>
    <main>
      <section class="counter"><Stage/></section>
    </main>
  </div>
}
