import ./parts { AskBeforeLeaving }

// A field for one of the board's values. It follows `saved` except while something is being typed,
// and offers that to `on.save` at Enter or on leaving the field.
pub view SavedField(saved: Str, on.save: Text, ...input) {
  var typing: Text? = none

  <input
    ...
    value={@typing else saved}
    on.input={@typing = value}
    on.blur={@typing = none}
    on.change={
      @typing = none
      on.save(value)
    }
  />
  <AskBeforeLeaving has_unsaved_work={@typing is some(text) and text != saved}/>
}
