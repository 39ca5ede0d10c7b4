// Choosing a number of nights for a house rule.
//
// A browser changes a closed list at every key, so typing 14 would choose 1 on the way, and the
// arrows would choose all that they pass. This keeps those keys from it, and shows a draft instead.
//
// The field remembers two things: its draft, if it has one, and whether its list may be open.
// `hear` says what each Input does to them. A picked draft also ends at the next click or key, or
// after a moment, by `confirm_pick` or `hold_pick`.
import browser
import unicode
import widgets/toasts
import ../rules/division { StayLength, fewest_nights, most_nights }
import ../state/asking

// A number that isn't finished. With no draft, the field shows the house rule.
data Draft { number: Int, stage: Stage }

type Stage =
  | typing  // It waits for Enter or for leaving the field, and another digit is added to it.
  | held    // It waits likewise, but a digit begins a new number.
  | picked  // It came from the list, and is about to count, unless Escape comes first.

type Input =
  | digit(Int)
  | backspace
  | step_to(Int)  // An arrow, Home or the like.
  | enter
  | tab
  | undo
  | browsers_key  // Any key that the field leaves to the browser.
  | escape_up
  | mouse_down
  | finger_down
  | pick(Int)
  | leave

// No browser says whether a list is open. It matters only if Escape could close the list, so one
// that a finger opened doesn't count.
table may_be_open_after(input: Input, before: Bool) -> Bool {
  :browsers_key or :mouse_down       | _ => true
  :finger_down or :pick(_) or :leave | _ => false
  _                                  | _ => before
}

pub view LengthField(label: Str, nights: StayLength, on.change: StayLength) {
  var draft: Draft? = none
  var may_be_open = false
  live shown: Int = @draft?.number else nights

  fn hear(input: Input) {
    match input {
      :digit(digit) => @draft = with_digit(@draft, digit)
      :backspace => @draft = without_last_digit(@draft)
      :step_to(number) => @draft = Draft { number: nearest_length(number), stage: :held }
      :pick(number) => {
        @draft = Draft { number, stage: :picked }
        if @may_be_open { wait_for_escape() } else { finish() }
      }
      :enter | :tab | :leave => finish()
      :undo | :escape_up => @draft = none
      :browsers_key | :mouse_down | :finger_down => {}
    }

    @may_be_open = may_be_open_after(input, @may_be_open)
  }

  fn finish() {
    finished = @draft.take() else return
    if StayLength.of(finished.number) is some(chosen) {
      on.change(chosen)
    } else {
      toasts.show("A stay can be from {fewest_nights} to {most_nights} nights.", kind: :error)
    }
  }

  // Chromium reports a pick even when Escape closes the list. A real one has a click right after
  // it, which confirms it at once. The wait is for browsers that send none.
  action wait_for_escape() {
    restart if running

    await sleep(500ms)
    confirm_pick()
  }

  fn confirm_pick() {
    if @draft?.stage == :picked { finish() }
  }

  // Escape gives up a draft only as the key comes up, and a pick mustn't count in the meantime.
  fn hold_pick() {
    if edit @draft is some(draft) and draft.stage == :picked { draft.stage = :held }
  }

  fn press(event: KeyEvent) {
    if event.key == "Escape" { hold_pick() } else { confirm_pick() }
    input = meaning_of(event, @shown, @draft is not none)
    hear(input)

    // Undo takes back a draft, and not the step before it.
    if input == :undo { event.stop_propagation() }
    if not is_left_to_browser(input, asking.proposal is not none) { event.prevent_default() }
  }

  <label>
    {label}
    <select
      role="combobox"
      tabindex="0"
      value={@shown}
      on.keydown={press(event)}
      on.keyup.escape={hear(:escape_up)}
      on.pointerdown={hear(if event.touch { :finger_down } else { :mouse_down })}
      on.change={hear(:pick(value))}
      on.click={confirm_pick()}
      // A look at another window doesn't leave the field.
      on.blur={if document.has_focus() { hear(:leave) }}
    >
      for choice in fewest_nights..=most_nights {
        // The draft has an option of its own, so that any choice from the open list is a change.
        if @draft is not none and nearest_length(@shown) == choice {
          <option hidden value="{@shown}">{@shown.with_noun("night", "nights")}</option>
        }
        <option value="{choice}">{choice.with_noun("night", "nights")}</option>
      }
    </select>
  </label>
}

// Enter, Tab and Undo are the field's own only while it has a draft.
fn meaning_of(event: KeyEvent, shown: Int, has_draft: Bool) -> Input {
  if event.ctrl or event.meta {
    return if has_draft and event.key == "z" { :undo } else { :browsers_key }
  }

  if event.alt { return :browsers_key }
  if digit_of(event.key) is some(digit) { return :digit(digit) }
  match event.key {
    "Backspace" => :backspace
    "ArrowUp" | "ArrowLeft" => :step_to(shown - 1)
    "ArrowDown" | "ArrowRight" => :step_to(shown + 1)
    "PageUp" => :step_to(shown - 3)
    "PageDown" => :step_to(shown + 3)
    "Home" => :step_to(fewest_nights)
    "End" => :step_to(most_nights)
    "Enter" if has_draft => :enter
    "Tab" if has_draft => :tab
    else => :browsers_key
  }
}

// If Tab has made the page ask a question, the focus stays here, to come back here afterward.
table is_left_to_browser(input: Input, is_asking: Bool) -> Bool {
  :browsers_key | _     => true
  :tab          | false => true
  _             | _     => false
}

// A browser takes the digits of any script.
fn digit_of(key_name: Str) -> Int? {
  if key_name.char_count() != 1 { return none }
  unicode.digit_value(try key_name.chars.first())
}

fn typed_so_far(draft: Draft?) -> Int {
  if draft is some(begun) and begun.stage == :typing { begun.number } else { 0 }
}

fn with_digit(draft: Draft?, digit: Int) -> Draft {
  typed = typed_so_far(draft)

  // Three digits are already too many.
  Draft { number: if typed < 100 { 10 * typed + digit } else { typed }, stage: :typing }
}

fn without_last_digit(draft: Draft?) -> Draft? {
  typed = typed_so_far(draft)
  if typed < 10 { none } else { Draft { number: typed / 10, stage: :typing } }
}

fn nearest_length(number: Int) -> Int { number.clamp(fewest_nights, most_nights) }
