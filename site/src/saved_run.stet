// The run that outlasts a reload: when it's read, saved and given up. saving.stet has its text.
import ./runs { Run }
import ./saving
import ./toolbar { Order, obey }
import ./world { World }

const storage_key = "kept run"

// Whether the browser refused the last run that was to be saved.
pub var is_unsaved = false

// It's only read as the page opens, so what another tab keeps counts at the next reload.
pub fn load() -> Run? { saving.from_text(try Storage.get(:local, storage_key)) }

pub fn obey_and_save(edit world: World, order: Order) {
  // Only Forget, or a run that has a push being kept in its place, gives up the saved run. No other
  // run is ever saved.
  claim before Storage.set(_, _, text) {
    (text is none and order is :forget) or any saving.to_text(run) returned saved {
      order is (:keep | :swap) and run.history.pushes() > 0 and (text is none or text == saved)
    }
  }

  has_kept_changed = obey(edit world, order)
  if not has_kept_changed { return }
  match world.kept {
    some(kept) => if kept.last_push() > 0 { save(kept.run) }
    none => forget()
  }
}

// If a run can't be saved, the one that it replaced mustn't come back in its place.
fn save(run: Run) {
  @is_unsaved = not Storage.set(:local, storage_key, saving.to_text(run))
  if @is_unsaved { _ = Storage.set(:local, storage_key, none) }
}

fn forget() {
  _ = Storage.set(:local, storage_key, none)
  @is_unsaved = false
}
