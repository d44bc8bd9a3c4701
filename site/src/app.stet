import widgets/dialog
import widgets/toasts
import widgets/tooltips

import ./views/garden { Garden }
import ./views/top_bar { TopBar }

view Page() {
  <div class="light">
    <TopBar/>
    <main>
      <div class="outdoors"><Garden/></div>
    </main>
    <dialog.ConfirmDialog/>
    <toasts.ToastList/>
    <tooltips.Tooltips/>
  </div>
}
