// The field in which the player gives a village its name.
import browser
import ./play
import ./rules/names { longest_name }
import ./rules/people { People }

pub view NameForm(people: People, on.close) {
  var typed = play.names.of(people)
  var is_refused = false

  fn save() {
    play.rename(people, @typed) catch _ {
      @is_refused = true
      return
    }

    on.close()
  }

  <form
    on.submit={save()}
    on.keydown={
      // The game hears no key from here, even while Save or Cancel has the focus.
      event.stop_propagation()
      if event.key == "Escape" { on.close() }
    }
  >
    <input
      aria-label="Village name"
      aria-invalid={@is_refused}
      placeholder={people.original_name()}
      dir="auto"
      autocomplete="off"
      autofocus
      value={edit @typed}
      on.mount={element.select()}
      on.input={@is_refused = false}
    />
    <button class="primary small">"Save"</button>
    <button class="small" type="button" on.click={on.close()}>"Cancel"</button>
    if @is_refused {
      <p role="alert">"That's too long. A name can have at most {longest_name} characters."</p>
    }
  </form>
}
