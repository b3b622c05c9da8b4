// The page's name, and the buttons that change the contract.
import icons { Icon }
import ../desk
import ./text_dialog { TextDialog }

type Writing = nothing | new_contract | same_contract

pub view TopBar() {
  var writing = Writing.nothing

  <header class="top-bar">
    <h1><span class="sign" aria-hidden="true">"§"</span>"Subject to " <i>"Which"</i> " Clause"</h1>
    if desk.is_sample {
      <p class="muted wide-only">
        "This is a sample. Paste your own to see which clause prevails."
      </p>
    }
    <div class="row end">
      <button
        class="ghost icon"
        aria-label="Undo"
        data-tip="Undo"
        disabled={not desk.can_undo}
        on.click={desk.undo_change()}
      >
        <Icon name={icons.undo_2}/>
      </button>
      <button
        class="ghost icon"
        aria-label="Redo"
        data-tip="Redo"
        disabled={not desk.can_redo}
        on.click={desk.redo_change()}
      >
        <Icon name={icons.redo_2}/>
      </button>
      <button class="ghost" aria-label="Edit text" on.click={@writing = :same_contract}>
        <Icon name={icons.pencil}/><span class="wide-only">"Edit text"</span>
      </button>
      <button class="primary" aria-label="Paste a contract" on.click={@writing = :new_contract}>
        <Icon name={icons.clipboard_paste}/><span class="wide-only">"Paste a contract"</span>
      </button>
    </div>
  </header>
  if @writing != :nothing {
    <TextDialog is_new={@writing == :new_contract} on.close={@writing = :nothing}/>
  }
}
