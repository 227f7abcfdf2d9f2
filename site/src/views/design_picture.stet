import ../art/sketch { paint_design }
import ../designs/design { Design }
import ./canvas { Canvas, Surface }

pub view DesignPicture(design: Design, ...canvas) {
  var surface: Surface? = none

  task paint {
    restart on @surface?.width, design.number

    if @surface is some(surface) { paint_design(surface.wiped(), design.target) }
  }

  <Canvas surface={edit @surface} .../>
}
