// Where the lawyer corrects a reading, or adds a link that the page missed.
import widgets/combobox { Option }
import widgets/dialog
import ../contract/contract
import ../contract/corrections { Anchor }
import ../contract/order_form
import ../contract/search
import ../correcting { Case }
import ../desk
import ../reading/references { Reading }
import ../rules/priority { Force }
import ./parts { Quote, force_class, force_label }

pub view ReadingDialog(case: Case) {
  var reading = copy case.reading
  var sentence = 0
  live anchor = case.anchors[@sentence]
  live settled = @reading.settled(case.reading)
  live problem = @settled.problem()

  fn save() {
    if case.origin is none { desk.add(@anchor, @settled) } else { desk.correct(@anchor, @settled) }
    correcting.close()
  }

  fn forget() {
    desk.forget(@anchor)
    correcting.close()
  }

  <dialog.AlertDialog
    class="reading-dialog stack"
    aria-labelledby="reading-title"
    on.close={correcting.close()}
  >
    <h2 id="reading-title">
      if case.origin is none { "Add a link to {@anchor.label}" } else { "How should this be read?" }
    </h2>
    if case.origin is not none and desk.contract.link_at(@anchor) is some(link) {
      <Quote link={link}/>
    } else {
      <SentenceChoice anchors={case.anchors} chosen={edit @sentence}/>
    }
    <ReadingFields reading={edit @reading} keeps_names={case.reading.is_general_with_names()}/>
    <p class="preview {force_class(@reading.force)}" role="status">
      if @problem is some(words) { {words} } else { "{contract.summary(@settled)}." }
    </p>
    <footer class="row">
      if case.origin == :added {
        <button class="ghost" on.click={forget()}>"Remove this link"</button>
      } else if case.origin is some(:corrected | :confirmed) {
        <button class="ghost" on.click={forget()}>"Back to the page’s reading"</button>
      }
      <button class="end" on.click={correcting.close()}>"Cancel"</button>
      <button class="primary" disabled={@problem is not none} on.click={save()}>
        "Save reading"
      </button>
    </footer>
  </dialog.AlertDialog>
}

pub view SentenceChoice(anchors: [Anchor], edit chosen: Int) {
  <fieldset class="sentences">
    <legend>"The sentence that says so"</legend>
    for i, choice in anchors key i {
      <label>
        <input type="radio" name="sentence" checked={@chosen == i} on.change={@chosen = i}/>
        {choice.sentence}
      </label>
    }
  </fieldset>
}

view ReadingFields(edit reading: Reading, keeps_names: Bool) {
  <div class="fields">
    <Clauses label="Clause" labels={edit @reading.subjects}/>
    <span>"Effect"</span>
    <div class="segmented" role="group" aria-label="Effect">
      for force in Force.all {
        <button
          autofocus={force == @reading.force}
          aria-pressed={force == @reading.force}
          on.click={@reading.force = force}
        >
          {force_label(force)}
        </button>
      }
    </div>
    if keeps_names or not @reading.is_blanket {
      <Clauses label="These clauses" labels={edit @reading.targets}/>
    }
    <label class="general">
      <input type="checkbox" checked={edit @reading.is_blanket}/>"Every other clause"
    </label>
    <Clauses label="Except" labels={edit @reading.exceptions}/>
  </div>
}

// `name` tells apart fields that have the same label.
pub view Clauses(
  label: Str,
  edit labels: List<Text>,
  name: Str? = none,
  offers_groups: Bool = false,
) {
  var typed = ""
  live groups = if offers_groups {
    order_form.groups_matching(desk.contract.outline, @typed)
  } else {
    []
  }

  live options = @groups.map(it => Option { value: it.title(), label: order_form.description(it) })
    + search.matches(desk.contract.outline, @typed).map(clause => option_for(clause))

  <span>{label}</span>
  <div>
    <combobox.MultiSelect
      aria-label={name else label}
      no_options="No such clause"
      chosen={@labels.map(it => Option { value: it, label: it })}
      options={@options}
      on.search={@typed = value}
      on.change={@labels = value.map(option => option.value)}
    >
      view chip(option) {
        {option.value}
        if not desk.contract.outline.has(option.value)
            and order_form.group_titled(option.value) is none {
          " " <span class="danger">"(missing)"</span>
        }
      }
    </combobox.MultiSelect>
  </div>
}

fn option_for(clause: Int) -> Option {
  Option { value: desk.contract.label(clause), label: desk.contract.outline.title_of(clause) }
}
