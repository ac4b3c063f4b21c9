import icons { Icon }
import widgets/shortcuts
import ./commands
import ./controls { Controls }
import ./game
import ./help { Help }
import ./order_book { OrderBook }
import ./orders { orders }
import ./shelf
import ./sound
import ./stage { Stage }
import ./stars { Star }
import ./ticket { Ticket }

view Page() {
  var shows_book = false
  var shows_help = false
  var listener = shortcuts.Listener()

  fn press(key: KeyEvent) {
    if @listener.press(key, commands.available) is some(move) { commands.run(move, key.repeat) }
  }

  <div class="game dark" on.keydown={press(event)}>
    <header class="masthead">
      <h1>"Carve It " <em>"to Float"</em></h1>
      <p class="score"><Star is_earned={true}/>"{game.progress.total()} / {orders.size * 3}"</p>
      <button class="ghost" on.click={@shows_book = true}>
        <Icon name={icons.book_open}/><span>"Orders"</span>
      </button>
      <button class="ghost" on.click={@shows_help = true}>
        <Icon name={icons.circle_question_mark}/><span>"Help"</span>
      </button>
      <button
        class="ghost icon"
        aria-label={if sound.is_muted { "Unmute" } else { "Mute" }}
        on.click={sound.toggle()}
      >
        <Icon name={if sound.is_muted { icons.volume_x } else { icons.volume_2 }}/>
      </button>
    </header>
    <main>
      <section class="brief paper light">
        <p class="eyebrow">"Order {game.order_number + 1} of {orders.size}"</p>
        <h2>{game.job.order.title}</h2>
        <p class="note">{game.job.order.note}</p>
        if shelf.has_failed {
          <p class="unsaved" role="alert">"Couldn't save. A reload would lose your changes."</p>
        }
      </section>
      <section class="stage"><Stage/><Controls on.finish={@shows_book = true}/></section>
      <Ticket/>
    </main>
    if @shows_help { <Help on.close={@shows_help = false}/> }
    if @shows_book { <OrderBook on.close={@shows_book = false}/> }
  </div>
}
