// The words and figures that are laid over the picture.
import shading
import ./places { box_mm, column_mm }
import ./world { World }

pub fn in_cm(millimeters: F32) -> Text { "{F64(millimeters / 10).to_fixed(1)} cm" }

pub view Header(world: World) {
  live pushed = F32(world.timeline.pushes()) * column_mm
  live peak = F32(world.timeline.box().sand.peak())

  <header class="title">
    <h1>"Crumpling Sand Into Mountains"</h1>
    <p class="hint">"Drag the brass knob to push the wall, or pull it back to undo."</p>
    <dl>
      <div>
        <dt>"Shortened"</dt>
        <dd>"{in_cm(@pushed)}" <small>" {F64(@pushed / box_mm * 100).to_fixed(0)}%"</small></dd>
      </div>
      <div><dt>"Highest peak"</dt><dd>{in_cm(@peak)}</dd></div>
    </dl>
  </header>
}

pub view StripCaption(world: World) {
  live corner = world.camera.on_strip().to_window(shading.vec2(0, world.camera.depth))

  <p class="caption" style.left="{@corner.x.round()}px" style.top="{@corner.y.round()}px">
    "Where it all lay"
  </p>
}
