import ./state/trips
import ./views/board { Board }

view Page() {
  <div class="app">
    <header class="top"><h1>"Untangle"</h1>{trips.trip.title}</header>
    <main>
      <section class="stage" aria-label="The picture">
        <div class="easel"><Board/></div>
      </section>
    </main>
  </div>
}
