// The frame around the chosen entry, with a handle at each corner. It's in pixels.
import ../rules/camera { Camera }
import ../rules/chart { Entry }
import ../rules/gesture { Corner }
import ../rules/tags

// On anything smaller than this, the handles would leave nothing to move it by.
const min_pixels = 30.0

pub view Handles(entry: Entry, camera: Camera, on.touch: Corner) {
  area = tags.on_screen(entry.outline.bounds, camera)

  <rect
    class="chosen"
    x={area.x - 3.0}
    y={area.y - 3.0}
    width={area.width + 6.0}
    height={area.height + 6.0}
  />
  if max(area.width, area.height) >= min_pixels {
    for corner in Corner.all {
      x = if corner.is_right { area.x + area.width + 3.0 } else { area.x - 3.0 }
      y = if corner.is_bottom { area.y + area.height + 3.0 } else { area.y - 3.0 }
      <g
        class="handle {corner.name}"
        transform="translate({x} {y})"
        on.pointerdown={on.touch(corner)}
      >
        <circle r="10"/>
        <rect x="-4" y="-4" width="8" height="8" rx="1.5"/>
      </g>
    }
  }
}
