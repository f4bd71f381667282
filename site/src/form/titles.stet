import ./draft { Draft }
import ./limits { max_setup_letters }

// What a setup is called, even while its name is missing or too long.
pub fn title_of(draft: Draft, index: Int) -> Text {
  name = draft.setups[index].name_on_one_line()
  if name.is_blank() { return "Setup {index + 1} (no name yet)" }
  var title = ""
  for letter in name.chars {
    if title.char_count() == max_setup_letters { return "{title}…" }
    title.push_char(letter)
  }

  title
}
