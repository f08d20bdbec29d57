// The form in which someone sets a challenge of their own.
import icons { Icon }
import widgets/dialog
import ./draft { Draft, Field }
import ./workbench

var is_open = false

pub view NewChallengeButton(...button) {
  <button class="small" on.click={@is_open = true} ...>
    <Icon name={icons.plus}/>"New challenge"
  </button>
}

pub view NewChallengeDialog() {
  if @is_open {
    <dialog.Dialog aria-labelledby="form-title" on.close={@is_open = false}><Form/></dialog.Dialog>
  }
}

view Form() {
  var draft = Draft("", workbench.challenge.terms())
  var has_tried = false

  // Nothing is called wrong while it's first being typed.
  fn problem(field: Field) -> Text? {
    if @has_tried { @draft.problem(field) } else { none }
  }

  fn save() {
    @has_tried = true
    if Field.all.first_where(field => problem(field) is not none) is some(bad) {
      Window.focus("new-{bad.name}")
    }

    named = @draft.checked() else return
    if workbench.take_on(named) { @is_open = false }
  }

  <form on.submit={save()}>
    <h2 id="form-title">"A challenge of your own"</h2>
    <Question field={:name} label="Name" problem={problem(:name)} typed={edit @draft.name}/>
    <div class="numbers">
      <Question
        field={:first}
        label="First shake"
        problem={problem(:first)}
        typed={edit @draft.first}
      />
      <Question field={:last} label="Last shake" problem={problem(:last)} typed={edit @draft.last}/>
      <Question
        field={:share}
        label="% of trials"
        problem={problem(:share)}
        typed={edit @draft.share}
      />
    </div>
    <hgroup>
      <h3>"Conditions"</h3>
      <p>"Leave blank any that you don't want."</p>
    </hgroup>
    <div class="numbers">
      <Question
        field={:trays}
        label="Most trays"
        problem={problem(:trays)}
        typed={edit @draft.trays}
      />
      <Question field={:pan} label="Pan's count" problem={problem(:pan)} typed={edit @draft.pan}/>
    </div>
    <label>
      <input type="checkbox" checked={edit @draft.no_resting}/>"No face stays in its tray"
    </label>
    <footer>
      <button type="button" on.click={@is_open = false}>"Cancel"</button>
      <button class="primary">"Save"</button>
    </footer>
  </form>
}

view Question(field: Field, label: Str, problem: Text?, edit typed: Text) {
  <div class="question">
    <label>
      {label}
      <input
        id="new-{field.name}"
        inputmode={if field == :name { "text" } else { "numeric" }}
        autocomplete="off"
        aria-invalid={problem is not none}
        aria-describedby="problem-{field.name}"
        value={edit @typed}
      />
    </label>
    if problem is some(text) {
      <small id="problem-{field.name}" class="field-error">{text}</small>
    }
  </div>
}
