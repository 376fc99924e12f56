// A menu that picks one of the workers. A select would keep the watch's keys to itself for as long
// as it had the focus.
import icons { Icon }
import widgets/menus
import ./rules/crew { Crew, Worker }
import ./rules/reading { WorkerId }

pub view WorkerMenu(crew: Crew, chosen: WorkerId, purpose: Str, disabled: Bool, on.pick: WorkerId) {
  live name = name_of(crew.worker(chosen))

  <span class="worker-menu">
    <menus.Menu class="small" aria-label="{purpose}: {@name}" disabled={disabled}>
      view label() {
        <span class="chosen">{@name}</span><Icon name={icons.chevron_down}/>
      }
      for worker in crew.workers {
        <menus.RadioItem checked={worker.id == chosen} on.click={on.pick(worker.id)}>
          <span class="choice">{name_of(worker)}</span>
        </menus.RadioItem>
      }
    </menus.Menu>
  </span>
}

fn name_of(worker: Worker) -> Text {
  if worker.is_left_out { "{worker.name} (left out)" } else { worker.name }
}
