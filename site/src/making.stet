// The form in which someone sets a challenge of their own, or corrects one.
import icons { Icon }
import widgets/dialog
import ./challenge { Named }
import ./choice
import ./draft { Draft, Field }
import ./progress
import ./wording

// An edit holds on to the challenge that it began with, since another tab can move this one off it.
type Purpose = adding | editing(Named)

var open_for: Purpose? = none

pub view NewChallengeButton(...button) {
  <button class="small" on.click={@open_for = :adding} ...>
    <Icon name={icons.plus}/>"New challenge"
  </button>
}

pub view EditChallengeButton() {
  <button class="small ghost" on.click={@open_for = :editing(choice.chosen)}>
    <Icon name={icons.pencil}/>"Edit this challenge"
  </button>
}

pub view ChallengeDialog() {
  if @open_for is some(purpose) {
    <dialog.Dialog aria-labelledby="form-title" on.close={@open_for = none}>
      <Form purpose={purpose}/>
    </dialog.Dialog>
  }
}

view Form(purpose: Purpose) {
  var draft = match purpose {
    :adding => Draft("", choice.chosen.challenge.terms())
    :editing(was) => Draft("{was.name}", was.challenge.terms())
  }

  var has_tried = false

  // Nothing is called wrong while it's first being typed.
  fn problem(field: Field) -> Text? {
    if @has_tried { @draft.problem(field) } else { none }
  }

  fn save() {
    @has_tried = true
    if Field.all.first_where(field => problem(field) is not none) is some(bad) {
      Window.focus("new-{bad.name}")
    }

    named = @draft.checked() else return
    is_done = match purpose {
      :adding => choice.take_on(named, :form)
      :editing(was) => choice.correct_challenge(was, named)
    }

    if is_done { @open_for = none }
  }

  <form on.submit={save()}>
    <h2 id="form-title">
      if purpose is :adding { "A challenge of your own" } else { "Edit your challenge" }
    </h2>
    <Question field={:name} label="Name" problem={problem(:name)} typed={edit @draft.name}/>
    <div class="numbers">
      <Question
        field={:first}
        label="First shake"
        problem={problem(:first)}
        typed={edit @draft.first}
      />
      <Question field={:last} label="Last shake" problem={problem(:last)} typed={edit @draft.last}/>
      <Question
        field={:share}
        label="% of trials"
        problem={problem(:share)}
        typed={edit @draft.share}
      />
    </div>
    <hgroup>
      <h3>"Conditions"</h3>
      <p>"Leave blank any that you don't want."</p>
    </hgroup>
    <div class="numbers">
      <Question
        field={:trays}
        label="Most trays"
        problem={problem(:trays)}
        typed={edit @draft.trays}
      />
      <Question field={:pan} label="Pan's count" problem={problem(:pan)} typed={edit @draft.pan}/>
    </div>
    <label>
      <input type="checkbox" checked={edit @draft.no_resting}/>"No face stays in its tray"
    </label>
    if purpose is :editing(was) and progress.has_passed(was.challenge) {
      <p class="alert">
        "Your medal and best were won at {wording.summary(was.challenge.terms())}. A new name keeps "
        "them. They don't count for other terms, but they return if you change back."
      </p>
    }
    <footer>
      <button type="button" on.click={@open_for = none}>"Cancel"</button>
      <button class="primary">"Save"</button>
    </footer>
  </form>
}

view Question(field: Field, label: Str, problem: Text?, edit typed: Text) {
  <div class="question">
    <label>
      {label}
      <input
        id="new-{field.name}"
        inputmode={if field == :name { "text" } else { "numeric" }}
        autocomplete="off"
        aria-invalid={problem is not none}
        aria-describedby="problem-{field.name}"
        value={edit @typed}
      />
    </label>
    if problem is some(text) {
      <small id="problem-{field.name}" class="field-error">{text}</small>
    }
  </div>
}
