// Where reception writes a notice.
import icons { Icon }
import messages
import router
import time { Date }
import ../../share/school_time
import ../../src/children
import ../../src/notices
import ./child_picker { ChildPicker }
import ./layout { Field, IgnoreEnter, Shell }
import ./words

table Say             | text: Literal? {
  heading             | `New notice`
  start_from          | `Start from`
  title               | `Title`
  body                | `Details`
  choices             | `Choices`
  choice(number: Int) | `Choice {number}`
  add_choice          | `Add a choice`
  door                | `Check children out at the door`
  door_is_final       | `This can't be changed once it's sent.`
  day                 | `Day that it's about`
  deadline_day        | `Reply by`
  deadline_time       | `Time`
  recipients          | `Who it concerns`
  is_final            | `The words and choices can't be changed once it's sent.`
  send                | `Send notice`
  going_home          | `Going home`
  going_home_title    | `How will your child get home?`
  walks               | `Walks home`
  collected           | `Will be collected`
  attendance          | `Attendance`
  attendance_title    | `Will your child attend?`
  attends             | `Will attend`
  absent              | `Will be absent`
  blank               | `Blank`
}

Say is translated

type Template = going_home | attendance | blank

data Start { label: Text, title: Text, choices: List<Text>, has_door: Bool = false }

fn start_of(template: Template) -> Start {
  match template {
    :going_home => Start {
      label: say(:going_home),
      title: say(:going_home_title),
      choices: [say(:walks), say(:collected)],
      has_door: true,
    }
    :attendance => Start {
      label: say(:attendance),
      title: say(:attendance_title),
      choices: [say(:attends), say(:absent)],
    }
    :blank => Start { label: say(:blank), title: "", choices: [] }
  }
}

view ComposeScreen() at "/desk/new" in Shell {
  live roster = await Server.children.list()
  var template = Template.going_home

  <title>{say(:heading)}</title>
  <header>
    <h1>{say(:heading)}</h1>
    <div class="segmented" role="group" aria-label={say(:start_from)}>
      for offered in Template.all {
        <button aria-pressed={offered == @template} on.click={@template = offered}>
          {start_of(offered).label}
        </button>
      }
    </div>
  </header>
  <form
    class="compose"
    on.submit={
      // allow(unchecked-edit): The fields start from a template, and this only adds a notice.
      id = await Server.notices.send(form)
      router.push("/desk/notices/{id}")
    }
  >
    <IgnoreEnter/>
    <div class="columns">
      <div class="card stack"><WordingFields start={start_of(@template)}/></div>
      <div class="card stack">
        <DateFields/>
        <fieldset>
          <legend>{say(:recipients)}</legend>
          <ChildPicker roster={@roster}/>
        </fieldset>
      </div>
    </div>
    <footer>
      <small class="muted">{say(:is_final)}</small>
      <button type="button" on.click={router.push("/desk")}>{words.cancel()}</button>
      <button class="primary"><Icon name={icons.send}/>{say(:send)}</button>
    </footer>
  </form>
}

// A field follows the template until it's typed in.
view WordingFields(start: Start) {
  var choice_count = 2

  <Field label={say(:title)} name="title" value={start.title} required autocomplete="off"/>
  <div><label>{say(:body)} <textarea name="body" rows="5"></textarea></label></div>
  <fieldset name="choices">
    <legend>{say(:choices)}</legend>
    for i in 0..@choice_count {
      <input
        name="choices"
        aria-label={say(:choice(i + 1))}
        value={start.choices.get(i) else ""}
        autocomplete="off"
      />
    }
    if @choice_count < 6 {
      <div>
        <button type="button" class="ghost small" on.click={@choice_count += 1}>
          <Icon name={icons.plus}/>{say(:add_choice)}
        </button>
      </div>
    }
  </fieldset>
  <div>
    <label><input type="checkbox" name="has_door" checked={start.has_door}/>{say(:door)}</label>
    <small class="under">{say(:door_is_final)}</small>
  </div>
}

// The deadline's date follows the notice's until it's given one of its own.
view DateFields() {
  var today = school_time.date(Clock.now())
  var day: Date? = none

  <Field
    label={say(:day)}
    name="day"
    type="date"
    value="{@today}"
    required
    on.input={@day = Date.parse(value)}
  />
  <div class="pair">
    <Field
      label={say(:deadline_day)}
      name="deadline.day"
      type="date"
      value="{@day else @today}"
      required
    />
    <Field label={say(:deadline_time)} name="deadline.of_day" type="time" value="20:00" required/>
  </div>
}
