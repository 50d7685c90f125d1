// She types with her eyes on the fish, so her keys come wherever the focus was left.
import browser
import unicode

// With Ctrl, Alt or Command, a digit is one of the browser's shortcuts.
pub fn is_digit(event: KeyboardEvent) -> Bool {
  if event.ctrl_key or event.alt_key or event.meta_key { return false }
  event.key.chars.all(char => unicode.is_digit(char)) and not event.key.is_empty()
}

// Stet counts a select as a text field, but no figure can be typed in one.
pub fn is_in_text_field(event: KeyboardEvent) -> Bool {
  event.in_text_field and event.target?.as<HTMLSelectElement>() is none
}

// Whether an open dialog keeps the keys from the element that has this id.
pub fn is_behind_dialog(id: Str) -> Bool {
  dialog = document.query_selector("dialog[open]") else return false
  not dialog.contains(document.get_element_by_id(id))
}

pub fn move_to_end(field: HTMLInputElement) {
  end = field.value.utf16_size()
  field.set_selection_range(end, end)
}

// Whether its cursor is at the end, with nothing selected.
pub fn is_at_end(field: HTMLInputElement) -> Bool {
  field.selection_start == field.value.utf16_size()
}
