import ./controls { Controls }
import ./game
import ./stage { Stage }
import ./ticket { Ticket }

view Page() {
  <div class="game dark">
    <header class="masthead">
      <h1>"Carve It " <em>"to Float"</em></h1>
    </header>
    <main>
      <section class="brief paper light">
        <h2>{game.job.order.title}</h2>
        <p class="note">{game.job.order.note}</p>
      </section>
      <section class="stage"><Stage/><Controls/></section>
      <Ticket/>
    </main>
  </div>
}
