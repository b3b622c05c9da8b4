// A contract browser that follows "subject to" and "notwithstanding" to show which clause prevails.
import extra/panes { Pane, Panes }
import widgets/dialog
import widgets/toasts
import widgets/tooltips
import ./correcting
import ./screen
import ./views/contents { Contents }
import ./views/inspector { Inspector }
import ./views/order_dialog { OrderDialog }
import ./views/paper { Paper }
import ./views/reading_dialog { ReadingDialog }
import ./views/top_bar { TopBar }

const three_panes = [
  Pane { label: "Outline", size: 210, least: 150, collapses: true },
  Pane { label: "Contract", least: 360 },
  Pane { label: "Priorities", size: 540, least: 380 },
]

const two_panes = [Pane { label: "Contract", least: 360 }, Pane { label: "Priorities", least: 380 }]

view Page() {
  <div class="app">
    <TopBar/>
    <main>
      match screen.room {
        :wide => <Panes panes={three_panes}>
          view pane(index) { <Part index={index}/> }
        </Panes>
        :medium => <Panes panes={two_panes}>
          view pane(index) { <Part index={index + 1}/> }
        </Panes>
        :narrow => <Inspector/>
      }
    </main>
    if correcting.open is some(case) { <ReadingDialog case={case}/> }
    if correcting.open_order is some(case) { <OrderDialog case={case}/> }
    <dialog.ConfirmDialog/>
    <toasts.ToastList/>
    <tooltips.Tooltips/>
  </div>
}

view Part(index: Int) {
  match index {
    0 => <Contents/>
    1 => <Paper/>
    else => <Inspector/>
  }
}
