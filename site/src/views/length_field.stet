// Choosing a number of nights for a house rule.
//
// A browser changes a closed list at every key, so typing 14 would choose 1 on the way, and the
// arrows would choose all that they pass. This keeps those keys from it, and shows a draft instead.
import browser
import unicode
import widgets/toasts
import ../rules/division { StayLength }
import ../state/asking

// A number that isn't finished. Another digit is added to it only if it was typed.
data Draft { number: Int, is_typed: Bool }

pub view LengthField(label: Str, nights: StayLength, on.change: StayLength) {
  var draft: Draft? = none
  live shown: Int = @draft?.number else nights

  // Whether a key or a mouse may have opened the list, which Escape could then close.
  var may_be_open = false

  fn finish() {
    finished = @draft.take() else return
    if StayLength.of(finished.number) is some(chosen) {
      on.change(chosen)
    } else {
      toasts.show("A stay can be from 1 to 28 nights.", kind: :error)
    }
  }

  // Chromium reports a change even when Escape closes the list. A real choice has a click right
  // after it, which finishes it at once. The wait is for browsers that send none.
  action choose(number: Int) {
    restart if running

    @draft = Draft { number, is_typed: false }
    if replace(edit @may_be_open, false) { await sleep(500ms) }
    finish()
  }

  fn press(event: KeyEvent) {
    if choose.running and event.key != "Escape" { finish() }
    choose.stop()
    is_command = event.ctrl or event.meta
    typed = if @draft is some(draft) and draft.is_typed { draft.number } else { 0 }
    if @draft is not none and is_command and event.key == "z" {
      // Undo takes back a draft, and not the step before it.
      @draft = none
      event.stop_propagation()
    } else if is_command or event.alt {
      @may_be_open = true
      return
    } else if digit_of(event.key) is some(digit) {
      // Three digits are already too many.
      if typed < 100 {
        @draft = Draft { number: 10 * typed + digit, is_typed: true }
      }
    } else if step_of(event.key) is some(step) {
      @draft = Draft { number: (@shown + step).clamp(1, 28), is_typed: false }
    } else if event.key == "Backspace" {
      @draft = if typed < 10 { none } else { Draft { number: typed / 10, is_typed: true } }
    } else if @draft is not none and event.key is "Enter" | "Tab" {
      finish()

      // If the page asks, the focus has to come back here afterward.
      if event.key == "Tab" and asking.proposal is none { return }
    } else {
      @may_be_open = true
      return
    }

    event.prevent_default()
  }

  fn leave() {
    // A look at another window doesn't leave the field.
    if not document.has_focus() { return }
    @may_be_open = false
    finish()
  }

  <label>
    {label}
    <select
      role="combobox"
      tabindex="0"
      value={@shown}
      on.keydown={press(event)}
      on.keyup.escape={@draft = none}
      on.pointerdown={@may_be_open = not event.touch}
      on.change={choose(value)}
      on.click={if choose.running { finish() }}
      on.blur={leave()}
    >
      for choice in 1..=28 {
        // The draft has an option of its own, so that any choice from the open list is a change.
        if @draft is not none and @shown.clamp(1, 28) == choice {
          <option hidden value="{@shown}">{@shown.with_noun("night", "nights")}</option>
        }
        <option value="{choice}">{choice.with_noun("night", "nights")}</option>
      }
    </select>
  </label>
}

// A browser takes the digits of any script.
fn digit_of(key_name: Str) -> Int? {
  if key_name.char_count() != 1 { return none }
  unicode.digit_value(try key_name.chars.first())
}

table step_of(key_name: Str) -> Int? {
  "ArrowUp" or "ArrowLeft"    => -1
  "ArrowDown" or "ArrowRight" => 1
  "PageUp"                    => -3
  "PageDown"                  => 3
  "Home"                      => -1000
  "End"                       => 1000
  else                        => none
}
