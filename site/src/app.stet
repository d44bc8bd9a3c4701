import widgets/dialog
import widgets/toasts
import widgets/tooltips

import ./keys
import ./rules/calendar { weather_in }
import ./session
import ./views/almanac { Almanac }
import ./views/bed_panel { BedPanel }
import ./views/crossing { Crossing }
import ./views/ending { Ending }
import ./views/garden { Garden }
import ./views/neighbor { Neighbor }
import ./views/outbreak { Outbreak }
import ./views/roadside { Roadside }
import ./views/tasting { Tasting }
import ./views/top_bar { TopBar }
import ./views/tray { Tray }

view Page() {
  <div class="light" on.keydown={keys.press(event)}>
    <TopBar/>
    <main>
      <div class="play">
        <Neighbor/>
        <div class="outdoors" class.raining={weather_in(session.game.month) == :rain}>
          <Roadside/>
          <Garden/>
        </div>
        <aside>
          <div id="panel-top"></div>
          <BedPanel/>
        </aside>
      </div>
      <Almanac/>
    </main>
    <Overlay/>
    <dialog.ConfirmDialog/>
    <toasts.ToastList/>
    <tooltips.Tooltips/>
  </div>
}

view Overlay() {
  overlay = session.overlay else return

  match overlay {
    :tasting(id) => <Tasting key={id} id={id}/>
    :crossing(bed) => <Crossing key={bed} mother={bed}/>
    :tray => <Tray/>
    :outbreak(blight) => <Outbreak blight={blight}/>
    :ending => <Ending/>
  }
}
