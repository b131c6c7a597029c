// Lays a scene's starts, barriers and protected shapes over its grain.
import ./front { Starts, Terrain }
import ./kindling
import ./ranking { Zone }
import ./scene { Scene }

// A barrier's own pixels crumble after the front has come up against it. A protected shape is slow
// enough that the front surrounds it first, so that it goes from its rim inward.
const barrier_drag = F32(4)
const protected_drag = F32(12)

pub fn terrain_for(
  scene: Scene,
  starts: Starts,
  zones: [Zone],
  take is_barrier: List<Bool>,
) -> Terrain {
  claim result.canvas == scene.canvas and result.is_barrier == is_barrier

  var resistance = scene.grain.resistance(scene.canvas, starts)
  kindling.kindle(edit resistance, scene.canvas, starts.pixels, scene.grain.size)
  for pixel, zone in zones {
    if is_barrier[pixel] { resistance[pixel] *= barrier_drag }
    if zone is :protected(_) { resistance[pixel] *= protected_drag }
  }

  Terrain { canvas: scene.canvas, resistance, is_barrier }
}
