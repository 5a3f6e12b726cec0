// What the side panel shows of the chosen entry.
import icons { Icon }
import ../drawing/airframe { Airframe }
import ../rules/chart { Entry }
import ../rules/fuselage { Bounds }
import ../rules/structure
import ../state/preview
import ../state/selection
import ./decision_panel { DecisionPanel }
import ./entry_fields { BoundsFields, DepthField, RemarksField }
import ./kind_button { KindButton }
import ./result_panel { Banner, Checks, RepairedBanner }
import ./toolbar { IconButton }

pub view Inspector(entry: Entry) {
  live group = preview.assessed.group_with(entry.number)
  live standing = preview.assessed.standing_on(entry.number)

  <header id="entry-heading" class="row" tabindex="-1">
    <IconButton
      label="All entries"
      on.click={
        selection.focus_in_list()
        selection.clear()
      }
    >
      <Icon name={icons.arrow_left}/>
    </IconButton>
    <h2>"{entry.kind.label} {entry.tag()}"</h2>
    <IconButton label="Zoom to it" on.click={selection.go_to(entry.number)}>
      <Icon name={icons.scan_search}/>
    </IconButton>
    <IconButton label="Delete" on.click={selection.delete()}><Icon name={icons.trash}/></IconButton>
  </header>
  <KindButton entry={entry}/>
  if @group is some(group) and @standing is some(standing) {
    <Banner group={group} standing={standing} entries={preview.shown.entries}/>
  } else if entry.kind == :dent and entry.mark() is some(mark) {
    <RepairedBanner mark={mark}/>
  }
  if selection.has_usual_size { <UsualSize bounds={entry.outline.bounds}/> }
  if entry.kind == :dent { <DepthField entry={entry}/> }
  <RemarksField entry={entry}/>
  if @group is some(group) { <Checks group={group}/> }
  if entry.kind == :dent { <DecisionPanel entry={entry} group={@group}/> }
  <section>
    <h3>"Location"</h3>
    <p class="location">
      <strong>{structure.location(entry.outline.bounds)}</strong>
      "The center is {structure.directions(entry.outline.bounds)}."
    </p>
    <Airframe
      chart={preview.shown}
      assessed={preview.assessed}
      facing={F64(entry.outline.bounds.center_y())}
      chosen={entry.number}
    />
  </section>
  <section>
    <h3>"Center and size, in millimeters"</h3>
    <BoundsFields entry={entry}/>
  </section>
}

// This comes into view with the depth field below it. A phone's keyboard would cover a toast.
view UsualSize(bounds: Bounds) {
  <p class="alert warning usual-size" role="alert">
    "It was given the usual size, {bounds.along} × {bounds.around} mm. "
    "Enter the measured one under Center and size."
  </p>
}
