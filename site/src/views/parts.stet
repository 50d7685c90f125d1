import extra/data_table { Query }
import widgets/dialog
import ../rules/sheet { Grade }
import ./question { focus_question }

// A click outside doesn't close it, since that's easily done on a moving deck.
pub view FormDialog(title: Str, children: view(), on.close) {
  // As it closes, the focus goes back to the button that opened it, where Y and N do nothing. So if
  // a question is waiting behind it, that gets the focus instead.
  task return_to_question {
    on_exit(() => focus_question())
    await until false
  }

  <dialog.AlertDialog class="form-dialog" aria-label={title} on.close={on.close()}>
    <h2>{title}</h2>
    children()
  </dialog.AlertDialog>
}

pub view Problem(message: Text?) {
  if message is some(text) { <p class="alert danger" role="alert">{text}</p> }
}

pub view GradeLabel(grade: Grade) {
  <span class="grade-label grade-{grade.name}">{grade.label}</span>
}

// The query for a table that has no buttons for paging, and so has to show all of its rows.
pub fn one_page() -> Query { Query { page_size: 1_000_000 } }
