// The names of the frames and stringers, which stay at the edges of the view. They're in pixels.
import ../rules/camera { Camera, side_ruler, top_ruler }
import ../rules/fuselage { girth }
import ../rules/structure

pub view Rulers(camera: Camera) {
  <rect class="ruler" width={camera.width} height={top_ruler}/>
  <rect class="ruler" width={side_ruler} height={camera.height}/>

  for index in 0..structure.frame_count {
    x = camera.screen_x(F64(structure.frame_x(index)))
    if side_ruler < x < camera.width and has_room(index, structure.frame_pitch, 38.0, camera) {
      <text class="frame-name" x={x} y={top_ruler / 2.0}>{structure.frame_name(index)}</text>
    }
  }

  first = structure.stringer_before(camera.y.to_int_clamped() - girth / 2) + 1

  for index in first..first + structure.stringer_count {
    y = camera.screen_y(F64(structure.stringer_y(index)))
    if top_ruler < y < camera.height and has_room(index, structure.stringer_pitch, 15.0, camera) {
      <text class="stringer-name" x={side_ruler / 2.0} y={y}>{structure.stringer_name(index)}</text>
    }
  }
}

// In a small view, some names are left out so that the rest can be read.
fn has_room(index: Int, pitch: Int, pixels: F64, camera: Camera) -> Bool {
  index % (pixels * camera.pixel() / F64(pitch)).ceil().to_int_clamped(1, 8) == 0
}
