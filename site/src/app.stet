import widgets/dialog
import widgets/toasts
import widgets/tooltips

import ./views/bed_panel { BedPanel }
import ./views/garden { Garden }
import ./views/top_bar { TopBar }

view Page() {
  <div class="light">
    <TopBar/>
    <main>
      <div class="play">
        <div class="outdoors"><Garden/></div>
        <aside><BedPanel/></aside>
      </div>
    </main>
    <dialog.ConfirmDialog/>
    <toasts.ToastList/>
    <tooltips.Tooltips/>
  </div>
}
