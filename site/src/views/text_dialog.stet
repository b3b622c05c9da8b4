// Where a contract is pasted, or the open one is edited.
import router
import uploads
import widgets/dialog
import widgets/toasts
import ../contract/sample
import ../desk
import ../focus
import ../reading/parser

pub view TextDialog(is_new: Bool, on.close) {
  var text: Text = if is_new { "" } else { copy desk.draft.text }
  var opened_on = copy desk.draft.text
  var problem = ""
  live is_changed = not @text.is_blank() and @text != @opened_on
  live clause_count = parser.parse(@text).clauses.size

  task guard_changes {
    run while @is_changed

    await router.ask_before_leaving("Leave without reading this text?")
  }

  action escape() {
    skip if running

    if not @is_changed or await allows("Discard what you’ve typed?", "Discard") { await on.close() }
  }

  action read() {
    skip if running

    if @clause_count == 0 { return }
    if desk.newest().text != @opened_on
        and not await allows("Another tab has changed the contract. Replace it?", "Replace it") {
      return
    }

    dropped = desk.set_text(@text)
    if is_new { focus.start_over() }
    if dropped > 0 and not is_new {
      toasts.show(
        "{dropped.with_noun("correction")} went with the wording that changed.",
        kind: :warning,
      )
    }

    await on.close()
  }

  action open_file(file: File) {
    restart if running

    match await Files.read_text(file) {
      some(contents) if not contents.has(0) and not contents.starts_with("%PDF") =>
        (@text, @problem) = (contents, "")
      else =>
        @problem = "That isn’t a plain text file. Copy the words out of it, and paste them here."
    }
  }

  // A stray click outside shouldn't throw away an edit, so this is the kind that ignores one.
  <dialog.AlertDialog class="text-dialog" aria-labelledby="text-title" on.close={escape()}>
    <form on.submit={read()}>
      <h2 id="text-title">
        if is_new { "Paste a contract" } else { "Edit the contract" }
      </h2>
      <p class="muted">
        "Each clause should begin a line with its number, such as 9, 9.1, (a) or Section 9. "
        "The text stays in this browser."
        if is_new and not desk.is_sample { " It replaces the contract that’s open." }
      </p>
      <uploads.DropZone on.files={if value.first() is some(file) { open_file(file) }}>
        <textarea
          aria-label="Contract text"
          autofocus
          spellcheck="false"
          value={edit @text}
          on.input={@problem = ""}
        ></textarea>
      </uploads.DropZone>
      <p
        role="status"
        class.danger={not @problem.is_empty() or (@clause_count == 0 and not @text.is_blank())}
      >
        if not @problem.is_empty() {
          {@problem}
        } else if @clause_count > 0 {
          "{@clause_count.with_noun("clause")} found."
        } else if not @text.is_blank() {
          "No numbered clauses found. If a word processor left the numbers behind, copy from a PDF instead."
        }
      </p>
      <footer>
        <uploads.FileButton
          class="ghost"
          accept=".txt,text/plain"
          multiple={false}
          on.files={if value.first() is some(file) { open_file(file) }}
        >
          "Open a text file"
        </uploads.FileButton>
        if is_new and not desk.is_sample {
          <button type="button" class="ghost" on.click={@text = sample.text}>
            "Use the sample"
          </button>
        }
        <button type="button" class="end" on.click={on.close()}>"Cancel"</button>
        <button class="primary" disabled={@clause_count == 0}>"Read it"</button>
      </footer>
    </form>
  </dialog.AlertDialog>
}

fn allows(question: Str, accept: Str) -> Bool {
  await dialog.confirm(question, accept: accept, decline: "Keep editing", is_destructive: true)
}
