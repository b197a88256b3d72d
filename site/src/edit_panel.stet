// The fields that lay out a site by exact numbers.
import icons { Icon }
import ./editor
import ./game
import ./refusals
import ./rules/editing { Setting }
import ./rules/layout { Kind, Piece }
import ./scene/knob_drag

// Meters, or meters a second. Its units are the rules' centimeters.
type Meters = Decimal(2)

table title(kind: Kind) -> Str {
  :barrow => "Barrow"
  :post   => "Post"
  :lamp   => "Lamp"
  :sign   => "Sign"
}

table step_of(setting: Setting) -> Str {
  :generations => "1"
  :wind        => "0.05"
  :slant       => "5"
  else         => "0.1"
}

pub view EditPanel() {
  <section class="edit-panel" aria-label="Edit your site">
    <div class="bar">
      <p class="refusal" role="alert">
        if knob_drag.shown_fault is some(fault) { {refusals.reason(fault)} }
      </p>
      <button class="primary" autofocus on.click={game.stop_editing()}>"Done"</button>
    </div>
    <div class="settings">
      <label>"Path from, m" <Field setting={:path_from}/></label>
      <label>"Path to, m" <Field setting={:path_to}/></label>
      <label>"Generations" <Field setting={:generations}/></label>
      <label>"Wind, m/s" <Field setting={:wind}/></label>
      <label>"Rain, cm/m" <Field setting={:slant}/></label>
      <small>"Wind and rain below 0 go to the left."</small>
    </div>
    <div class="props" tabindex="-1">
      <div class="prop headings" aria-hidden="true">
        <span>"Prop"</span><span>"Place, m"</span><span>"Height, m"</span>
      </div>
      for at, piece in knob_drag.shown_plan.pieces key at { <PropRow at={at} piece={piece}/> }
      <NewProp/>
    </div>
  </section>
}

// The field for one of the plan's numbers. It needs a name unless it's inside a label.
view Field(setting: Setting, name: Str? = none) {
  number = setting.value_in(knob_drag.shown_plan)

  // An input reads its text by its value's type, which can't be a parameter.
  if setting is :generations | :slant {
    <Input setting={setting} name={name} value={number} on.change={editor.set(setting, value)}/>
  } else {
    <Input
      setting={setting}
      name={name}
      value={Meters.units(number)}
      on.change={editor.set(setting, value.units)}
    />
  }
}

// An earlier refusal is announced as soon as a field is typed in. If that waited for the press that
// enters it, the notice could come up over that press's button, and take the click.
view Input(setting: Setting, name: Str?, ...input) {
  <input
    type="number"
    step={step_of(setting)}
    aria-label={name}
    on.beforeinput={refusals.announce_unless_retried(:field(setting))}
    ...
  />
}

view PropRow(at: Size, piece: Piece) {
  name = "{title(piece.kind)} {at + 1}"

  <div class="prop">
    <span>{name}</span>
    <Field setting={:place(at)} name="{name} place"/>
    if piece.kind != :barrow {
      <Field setting={:height(at)} name="{name} height"/>
    }
    <button
      class="ghost"
      aria-label="Remove {name}"
      data-stands-for="{piece.kind.name} at {piece.x}, {piece.height} high"
      on.click={editor.propose(editing.removed(editor.plan, at), :button)}
    >
      <Icon name={icons.x}/>
    </button>
  </div>
}

// A prop is described before it's added, so that one that's refused leaves the par alone.
view NewProp() {
  var kind = Kind.barrow
  var height = 200
  var typed_place: Int? = none
  live place = @typed_place else editing.roomiest_place(editor.plan, @kind, @height)

  fn add() {
    editor.propose(editing.added(editor.plan, @kind, @place, @height), :button)
    if knob_drag.shown_fault is none { @typed_place = none }
  }

  <form class="prop" on.submit={add()}>
    <select aria-label="New prop" value={edit @kind}>
      for choice in Kind.all { <option value={choice.name}>{title(choice)}</option> }
    </select>
    <input
      type="number"
      step="0.1"
      required
      aria-label="New prop's place"
      value={Meters.units(@place)}
      on.change={@typed_place = value.units}
    />
    if @kind != :barrow {
      <input
        type="number"
        step="0.1"
        required
        aria-label="New prop's height"
        value={Meters.units(@height)}
        on.change={@height = value.units}
      />
    }
    <button>"Add"</button>
  </form>
}
