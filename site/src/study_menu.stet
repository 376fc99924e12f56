// What can be done with a study as a whole.
import browser
import icons { Icon }
import widgets/dialog
import widgets/menus { Menu, MenuItem }
import ./library
import ./rules/study { Study }
import ./rules/study_file { write_study }
import ./rules/tape { Tape }

pub view StudyMenu(study: Study, on.print) {
  fn save() {
    Files.download(File([write_study(study)], "{study.title()}.json"))
  }

  fn repeat() {
    library.add_and_open(Study {
      ..study,
      name: "{study.title()}, again",
      created: Clock.now(),
      crew: study.crew.unrated(),
      tape: Tape(),
    })
  }

  <Menu class="ghost">
    view label() { "Study" <Icon name={icons.chevron_down}/> }
    <MenuItem on.click={on.print()}><Icon name={icons.printer}/>"Print the results"</MenuItem>
    <MenuItem on.click={save()}><Icon name={icons.download}/>"Save as a file"</MenuItem>
    <MenuItem on.click={repeat()}><Icon name={icons.repeat}/>"New study of this job"</MenuItem>
    <MenuItem on.click={ask_to_delete(library.open_id, study.title())}>
      <Icon name={icons.trash_2}/>"Delete…"
    </MenuItem>
  </Menu>
}

action ask_to_delete(id: Text, title: Text) {
  skip if running

  detail = "Its readings will be gone for good, unless you've saved it as a file."
  if await dialog.confirm("Delete “{title}”?", detail, accept: "Delete", is_destructive: true) {
    library.delete(id)
  }
}
