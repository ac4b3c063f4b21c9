import icons { Icon }
import router
import widgets/dialog
import widgets/shortcuts
import widgets/toasts
import ./brief { Brief }
import ./commands
import ./controls { Controls }
import ./game
import ./help { Help }
import ./library
import ./link { is_link }
import ./order_book { OrderBook }
import ./orders { orders }
import ./scores
import ./sharing
import ./sound
import ./stage { Stage }
import ./stars { Star }
import ./ticket { Ticket }

// No order is ever deleted without a yes.
claim before library.delete(_) { dialog.confirm returned true }

view Page() {
  var shows_book = false
  var shows_help = false
  var listener = shortcuts.Listener()

  task follow_link {
    restart on router.fragment()

    fragment = router.fragment()
    if not is_link(fragment) { return }

    // A link acts once, so neither a reload nor Back may find it in the address.
    router.replace("/")
    if sharing.open_link(fragment) { (@shows_book, @shows_help) = (false, false) }
  }

  fn press(key: KeyEvent) {
    if @listener.press(key, commands.available) is some(move) { commands.run(move, key.repeat) }
  }

  fn open_book() {
    library.refresh()
    @shows_book = true
  }

  <div class="game dark" on.keydown={press(event)}>
    <header class="masthead">
      <h1>"Carve It " <em>"to Float"</em></h1>
      <p class="score"><Star is_earned={true}/>"{scores.progress.total()} / {orders.size * 3}"</p>
      <button class="ghost" on.click={open_book()}>
        <Icon name={icons.book_open}/><span>"Orders"</span>
      </button>
      <button class="ghost" on.click={@shows_help = true}>
        <Icon name={icons.circle_question_mark}/><span>"Help"</span>
      </button>
      <button
        class="ghost icon"
        aria-label={if sound.is_muted { "Unmute" } else { "Mute" }}
        on.click={sound.toggle()}
      >
        <Icon name={if sound.is_muted { icons.volume_x } else { icons.volume_2 }}/>
      </button>
    </header>
    <main>
      <Brief/>
      <section class="stage"><Stage/><Controls on.open_book={open_book()}/></section>
      <Ticket/>
    </main>
    if @shows_help { <Help on.close={@shows_help = false}/> }
    if @shows_book { <OrderBook on.close={@shows_book = false}/> }
    <dialog.ConfirmDialog/>
    <toasts.ToastList/>
  </div>
}
