// The unrolled fuselage, as a camera sees it. The skin repeats above and below itself. One turn of
// it is clear, and what lies past each edge fades away.
import ../rules/assessment { Assessment }
import ../rules/camera { Camera, fade_mm }
import ../rules/chart { Chart }
import ../rules/fuselage { girth, length }
import ../rules/tags { Layout }
import ./lettering { Bearings, SeamName, Tags }
import ./marks { Links, Marks }
import ./rulers { Rulers }
import ./skin { Skin }

// The children are drawn over the skin, in pixels.
pub view Sheet(
  chart: Chart,
  assessed: Assessment,
  camera: Camera,
  layout: Layout,
  on.touch: Int,
  children: view(),
  ...svg,
) {
  live pixel = camera.pixel()

  <svg
    class="sheet"
    viewBox="{camera.left()} {camera.top()} {camera.width * @pixel} {camera.height * @pixel}"
    ...
  >
    <EachTurn><Skin/></EachTurn>
    <EachTurn><line class="seam" x2={length}/></EachTurn>
    <InPixels camera={camera}><SeamName camera={camera}/></InPixels>
    <EachTurn><Marks chart={chart} assessed={assessed} on.touch={on.touch(value)}/></EachTurn>
    <EachTurn><Links assessed={assessed}/></EachTurn>

    <InPixels camera={camera}>
      <Veil camera={camera} past={0.0} opacity={0.5}/>
      <Veil camera={camera} past={fade_mm} opacity={1.0}/>
      <Bearings camera={camera}/>
      <Tags layout={layout} assessed={assessed} on.touch={on.touch(value)}/>
      children()
      <Rulers camera={camera}/>
    </InPixels>
  </svg>
}

// Lettering is drawn in pixels, so that it keeps its size.
view InPixels(camera: Camera, children: view()) {
  <g transform="translate({camera.left()} {camera.top()}) scale({camera.pixel()})">children()</g>
}

view EachTurn(children: view()) {
  for turn in -1..=1 {
    <g data-turn={turn} transform="translate(0 {turn * girth})">children()</g>
  }
}

// Covers what's more than `past` millimeters outside the clear turn.
view Veil(camera: Camera, past: F64, opacity: F64) {
  height = camera.screen_y(camera.y - F64(girth / 2) - past)

  if height > 0.0 {
    <g class="veil" class.sheer={opacity < 1.0} opacity={opacity}>
      <rect width={camera.width} height={height}/>
      <rect y={camera.height - height} width={camera.width} height={camera.height}/>
    </g>
  }
}
