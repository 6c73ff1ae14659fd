// The buttons along the bottom of the page, and the keys that do the same.
import icons { Icon }
import widgets/shortcuts { Command }
import ./sandbox { full_travel }
import ./tools { Tool }
import ./world { World, keeps_the_same_run }

pub type Order =
  | toggle_motor
  | rewind
  | push
  | pull
  | pick(Tool)
  | wipe
  | toggle_wind
  | keep
  | swap
  | forget

pub const commands: List<Command<Order>> = [
  Command { id: :toggle_motor, label: "Start or stop the motor", keys: "p" },
  Command { id: :rewind, label: "Rewind", keys: "r" },
  Command { id: :push, label: "Push the wall in a little", keys: "right" },
  Command { id: :pull, label: "Pull the wall back a little", keys: "left" },
  Command { id: :pick(:trace), label: "Trace", keys: "1" },
  Command { id: :pick(:shave), label: "Shave", keys: "2" },
  Command { id: :pick(:paint), label: "Paint", keys: "3" },
  Command { id: :toggle_wind, label: "Start or stop the wind", keys: "w" },
  Command { id: :keep, label: "Keep this run", keys: "k" },
  Command { id: :swap, label: "Swap the two runs", keys: "s" },
]

// Returns whether the kept run was replaced or dropped.
pub fn obey(edit world: World, order: Order) -> Bool {
  // Only Keep, Swap and Forget change the kept run, and they say when they have.
  claim order is (:keep | :swap | :forget) or keeps_the_same_run(world, old world)
  claim result or keeps_the_same_run(world, old world)

  changes_kept = match order {
    :keep => world.can_keep()
    :swap | :forget => world.kept is not none
    else => false
  }

  match order {
    :toggle_motor => world.toggle_motor()
    :rewind => world.rewind()
    :push => world.nudge(1)
    :pull => world.nudge(-1)
    :pick(tool) => world.pick(tool)
    :wipe => world.wipe()
    :toggle_wind => world.toggle_wind()
    :keep => world.keep()
    :swap => world.swap()
    :forget => world.forget()
  }

  changes_kept
}

pub view Toolbar(world: World, on.order: Order, on.open_beds) {
  live is_running = world.drive is :motor
  live pushes = world.live.timeline.pushes()

  <footer class="toolbar">
    <div role="group" aria-label="Wall">
      <button
        class="ghost"
        disabled={not world.can_rewind()}
        data-tip="Wind the wall back until the beds lie flat"
        data-tip-keys="R"
        on.click={on.order(:rewind)}
      >
        <Icon name={icons.rewind}/><span>"Rewind"</span>
      </button>
      <button
        class="primary"
        disabled={@pushes == full_travel}
        data-tip="Start or stop the motor. The arrow keys move the wall too"
        data-tip-keys="P"
        on.click={on.order(:toggle_motor)}
      >
        if @is_running {
          <Icon name={icons.pause}/><span>"Pause"</span>
        } else {
          <Icon name={icons.play}/><span>"Push"</span>
        }
      </button>
    </div>
    <div role="group" aria-label="Tool">
      for index, tool in Tool.all key tool {
        <button
          class="ghost"
          aria-pressed={world.tool == tool}
          data-tip={tool.hint(world.live.paintwork)}
          data-tip-keys="{index + 1}"
          on.click={on.order(:pick(tool))}
        >
          match tool {
            :trace => <Icon name={icons.spline}/>
            :shave => <Icon name={icons.slice}/>
            :paint => <Icon name={icons.paintbrush}/>
          }
          <span>{tool.label}</span>
        </button>
      }
    </div>
    <div role="group" aria-label="Experiment">
      <button
        class="ghost"
        disabled={world.live.paintwork.markers.is_empty()}
        data-tip="Wipe off all the markers"
        on.click={on.order(:wipe)}
      >
        <Icon name={icons.eraser}/><span>"Wipe"</span>
      </button>
      <button
        class="ghost"
        aria-pressed={world.live.timeline.is_windy}
        data-tip="Shave the highest peaks a little at each push"
        data-tip-keys="W"
        on.click={on.order(:toggle_wind)}
      >
        <Icon name={icons.wind}/><span>"Wind"</span>
      </button>
      <button
        class="ghost"
        data-tip="Lay down strong, weak and slippery beds"
        on.click={on.open_beds()}
      >
        <Icon name={icons.layers}/><span>"Beds"</span>
      </button>
    </div>
    <div role="group" aria-label="Kept run" class="keeping">
      <button
        class="ghost"
        disabled={not world.can_keep()}
        data-tip="Keep this run, to push the next one beside it. It replaces any run that's kept now"
        data-tip-keys="K"
        on.click={on.order(:keep)}
      >
        <Icon name={icons.pin}/><span>"Keep"</span>
      </button>
      <button
        class="ghost"
        disabled={world.kept is none}
        data-tip="Exchange the two runs, and carry on with the kept one"
        data-tip-keys="S"
        on.click={on.order(:swap)}
      >
        <Icon name={icons.arrow_up_down}/><span>"Swap"</span>
      </button>
      <button
        class="ghost"
        disabled={world.kept is none}
        data-tip="Drop the kept run for good"
        on.click={on.order(:forget)}
      >
        <Icon name={icons.pin_off}/><span>"Forget"</span>
      </button>
    </div>
  </footer>
}
