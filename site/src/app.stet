// A contract browser that follows "subject to" and "notwithstanding" to show which clause prevails.
import icons { Icon }
import extra/panes { Pane, Panes }
import widgets/toasts
import widgets/tooltips
import ./correcting
import ./desk
import ./views/inspector { Inspector }
import ./views/paper { Paper }
import ./views/reading_dialog { ReadingDialog }
import ./views/text_dialog { TextDialog }

const layout = [
  Pane { label: "Contract", least: 360 },
  Pane { label: "Priorities", size: 560, least: 380 },
]

view Page() {
  <div class="app">
    <TopBar/>
    <main>
      <Panes panes={layout}>
        view pane(index) {
          if index == 0 {
            <div class="paper-pane"><Paper/></div>
          } else {
            <Inspector/>
          }
        }
      </Panes>
    </main>
    if correcting.open is some(case) { <ReadingDialog case={case}/> }
    <toasts.ToastList/>
    <tooltips.Tooltips/>
  </div>
}

type Writing = nothing | new_contract | same_contract

view TopBar() {
  var writing = Writing.nothing

  <header class="top-bar">
    <h1><span class="sign" aria-hidden="true">"§"</span>"Subject to " <i>"Which"</i> " Clause"</h1>
    if desk.is_sample {
      <p class="muted wide-only">
        "This is a sample. Paste your own to see which clause prevails."
      </p>
    }
    <div class="row end">
      <button
        class="ghost icon"
        aria-label="Undo"
        data-tip="Undo"
        disabled={not desk.can_undo}
        on.click={desk.undo_change()}
      >
        <Icon name={icons.undo_2}/>
      </button>
      <button
        class="ghost icon"
        aria-label="Redo"
        data-tip="Redo"
        disabled={not desk.can_redo}
        on.click={desk.redo_change()}
      >
        <Icon name={icons.redo_2}/>
      </button>
      <button class="ghost" aria-label="Edit text" on.click={@writing = :same_contract}>
        <Icon name={icons.pencil}/><span class="wide-only">"Edit text"</span>
      </button>
      <button class="primary" aria-label="Paste a contract" on.click={@writing = :new_contract}>
        <Icon name={icons.clipboard_paste}/><span class="wide-only">"Paste a contract"</span>
      </button>
    </div>
  </header>
  if @writing != :nothing {
    <TextDialog is_new={@writing == :new_contract} on.close={@writing = :nothing}/>
  }
}
