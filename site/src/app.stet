import widgets/dialog
import widgets/toasts
import widgets/tooltips

import ./double_press
import ./keys
import ./rules/calendar { weather_in }
import ./rules/market { bunches_at_stake, has_changed, is_order_at_stake }
import ./session
import ./views/almanac { Almanac }
import ./views/bed_panel { BedPanel }
import ./views/celebration { Celebration }
import ./views/crossing { Crossing }
import ./views/ending { Ending }
import ./views/garden { Garden }
import ./views/neighbor { Neighbor }
import ./views/order_card { OrderCard }
import ./views/outbreak { Outbreak }
import ./views/roadside { Roadside }
import ./views/tasting { Tasting }
import ./views/top_bar { TopBar }
import ./views/tray { Tray }

// No button or key ends a month until it has found nothing at stake, or the player has said yes.
claim before session.play(move) {
  move != :end_month
    or (bunches_at_stake returned 0 and is_order_at_stake returned false)
    or dialog.confirm returned true
}

// No button sells a bunch until it has found that the offer hasn't changed.
claim before session.play(move) {
  if move is :sell(bed, buyer) {
    any has_changed(_, customer, shown) returned false { customer == buyer and shown.bed == bed }
  }
}

// No button digs up a plant until it has found that this tab shows the newest save.
claim before session.play(move) {
  if move is :dig_up(_) {
    any session.catch_up(premise) returned true { premise is :same_game(_) }
  }
}

view Page() {
  <div class="light" on.mount={double_press.guard_dialogs()} on.keydown={keys.press(event)}>
    <TopBar/>
    <main>
      <div class="play">
        <Neighbor/>
        <div class="outdoors" class.raining={weather_in(session.game.month) == :rain}>
          <Roadside/>
          <OrderCard/>
          <Garden/>
        </div>
        <aside>
          <div id="panel-top"></div>
          <BedPanel/>
        </aside>
      </div>
      <Almanac/>
    </main>
    <Overlay/>
    <dialog.ConfirmDialog/>
    <toasts.ToastList/>
    <tooltips.Tooltips/>
  </div>
}

view Overlay() {
  overlay = session.overlay else return

  match overlay {
    :tasting(id) => <Tasting key={id} id={id}/>
    :crossing(bed) => <Crossing key={bed} mother={bed}/>
    :tray => <Tray/>
    :outbreak(blight) => <Outbreak blight={blight}/>
    :celebration(feast) => <Celebration feast={feast}/>
    :ending => <Ending/>
  }
}
