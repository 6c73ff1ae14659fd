// What the page does by itself, until somebody touches it.
import ./beds { Recipe }
import ./grains { pour_seconds }
import ./world { World }

type Act = pushing | tracing | rewinding | pouring

const seconds_per_bed: F32 = 1.6

// `seconds` is how long the act has lasted.
pub type Tour { recipe: Recipe, act: Act = :pushing, seconds: F32 = 0 }

pub fn Tour.new(recipe: Recipe) -> Tour { Tour { recipe } }

// Pushes the wall all the way in, traces each bed, rewinds, and goes on to the next recipe.
pub fn Tour.step(edit self, edit world: World, seconds: F32) {
  @seconds += seconds
  is_still = world.drive is :hand(_)
  match @act {
    :pushing => if is_still { @begin(:tracing) }
    :tracing => @trace_beds(edit world)
    :rewinding => if is_still { @pour_next(edit world) }
    :pouring => if @seconds > pour_seconds + 1 {
      world.toggle_motor()
      @begin(:pushing)
    }
  }
}

fn Tour.begin(edit self, act: Act) { (@act, @seconds) = (act, 0) }

// The finished range is left alone for a moment before the first bed, and after the last.
fn Tour.trace_beds(edit self, edit world: World) {
  count = world.live.timeline.box().beds.size
  bed = (@seconds / seconds_per_bed).to_int_clamped(0, 99) - 2
  world.single_out(if 0 <= bed < count { some(bed) } else { none })
  if bed > count {
    world.rewind()
    @begin(:rewinding)
  }
}

fn Tour.pour_next(edit self, edit world: World) {
  @recipe = Recipe.all[(Int(@recipe) + 1) % Recipe.all.size]
  world.pour(@recipe.beds())
  @begin(:pouring)
}
