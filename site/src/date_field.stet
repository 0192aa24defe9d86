// A field for an optional date, which doesn't mistake a half-typed date for a blank one.
import browser
import time
import ./layout { Field }

// What a date field holds. A browser gives no text for a date that's unfinished.
pub data TypedDate { text: Text = "", is_unfinished: Bool = false }

pub type DateEntry = given(time.Date?) | wrong(problem: Text)

pub fn TypedDate.entry(self) -> DateEntry {
  if @is_unfinished {
    return :wrong("That date is unfinished, or doesn't exist. Please correct it or clear it.")
  }

  if @text.is_empty() { return :given(none) }
  if time.Date.parse(@text) is some(date) and date.year >= 1_000 { return :given(some(date)) }
  :wrong("The year needs four digits. Please correct the date or clear it.")
}

pub view DateField(label: Str, edit typed: TypedDate) {
  var times_cleared = 0

  // There's no `input` event as a date goes from blank to unfinished, or back.
  fn watch(input: HTMLInputElement) {
    input.on_input(_ => @typed.is_unfinished = input.validity.bad_input)
    input.on_keyup(_ => @typed.is_unfinished = input.validity.bad_input)
    input.on_blur(_ => @typed.is_unfinished = input.validity.bad_input)
  }

  // Only a new field is sure to be rid of an unfinished date.
  fn clear() {
    @typed = TypedDate {}
    @times_cleared += 1
  }

  // Outside a form, an unfinished date also gets a notice, which stays after it's been corrected.
  <form on.submit={}>
    <Field
      label={label}
      type="date"
      key={@times_cleared}
      value={edit @typed.text}
      on.mount={watch(element)}
    />
    if @typed.entry() is :wrong(problem) {
      <p class="alert warning" role="status">{problem}</p>
      <button type="button" on.click={clear()}>"Clear the date"</button>
    }
  </form>
}
