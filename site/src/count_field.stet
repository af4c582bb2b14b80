// A field for a count, which says back in words what it has understood.
import ./counts { Count }
import ./reading { read_count }
import ./wording

// `advice` is why the text was last refused, and is empty once it has been changed.
pub data Entry { text: Text = "", advice: Text = "" }

// Gives the count and empties the field, or else leaves the text there with some advice.
pub fn Entry.submit(edit self) -> Count? {
  count = read_count(@text) catch misreading {
    @advice = misreading.advice
    return none
  }

  self = Entry {}
  count
}

fn echo(text: Str) -> Text {
  count = read_count(text) catch _ { return "" }
  wording.in_words(count)
}

// The children go between the field and its message.
pub view CountField(label: Str, example: Str, edit entry: Entry, children: view()) {
  <label>
    {label}
    <input
      value={@entry.text}
      placeholder={example}
      autocomplete="off"
      aria-invalid={not @entry.advice.is_empty()}
      on.input={@entry = Entry { text: value }}
    />
  </label>
  children()
  if @entry.advice.is_empty() {
    <small class="message">{echo(@entry.text)}</small>
  } else {
    <small class="message danger" role="alert">{@entry.advice}</small>
  }
}
