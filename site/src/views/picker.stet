// A field for choosing one clause, by its number or its words.
import widgets/combobox
import ../contract/search
import ../desk

pub view ClausePicker(label: Str, chosen: Int?, on.pick: Int) {
  // This is none while the field shows the clause that's chosen.
  var typed: Text? = none
  live title = if chosen is some(clause) { desk.contract.outline.title_of(clause) } else { "" }
  live options = search.matches(desk.contract.outline, @typed else "")

  <div>
    <combobox.Combobox
      aria-label={label}
      placeholder={if @title.is_empty() { "Number or words…" } else { @title }}
      mode={:auto_highlight}
      no_options="No such clause"
      text={@typed else @title}
      options={@options}
      on.focus={@typed = ""}
      on.blur={@typed = none}
      on.input={@typed = if @typed is none { value.trim_prefix(@title) } else { value }}
      on.pick={
        @typed = none
        on.pick(value)
      }
    >
      view row(clause) { {desk.contract.outline.title_of(clause)} }
    </combobox.Combobox>
  </div>
}
