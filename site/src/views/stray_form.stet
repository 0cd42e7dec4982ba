// The field for going to a stray by its number.
import ../game/travel
import ../rules/stray_number

pub view StrayForm() {
  var typed = ""

  // The count is the message's key, so that a screen reader says it again each time.
  var refusals = 0

  fn go() {
    number = stray_number.parse(@typed) else {
      @refusals += 1
      return Window.scroll_into_view("refusal")
    }

    @refusals = 0

    // On a phone the field is far below the crest. The focus leaves it so that shortcuts work
    // again.
    if await travel.go_to_stray(number) {
      Window.focus("verdict")
      Window.scroll_into_view("top")
    }
  }

  <form class="stray-form" on.submit={await go()}>
    <label>
      "Stray number"
      <input
        inputmode="numeric"
        enterkeyhint="go"
        autocomplete="off"
        aria-invalid={@refusals > 0}
        value={edit @typed}
      />
    </label>
    <button>"Go"</button>
    if @refusals > 0 {
      <p id="refusal" key={@refusals} role="alert">
        "Enter a number from 1 to {stray_number.highest}"
      </p>
    }
  </form>
}
