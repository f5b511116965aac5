// A text field that suggests names which are already in use, and takes any other too.
import text_search
import widgets/combobox { Combobox }

pub view NameField(label: Str, edit text: Text, known: [Text]) {
  live offered = known.filter(name => text_search.contains(name, @text.trim()))

  <label>
    {label}
    <Combobox
      aria-label={label}
      text={@text}
      options={@offered}
      no_options=""
      on.input={@text = value}
      on.pick={@text = value}
    >
      view row(name) { {name} }
    </Combobox>
  </label>
}
