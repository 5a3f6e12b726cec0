// The buttons above the drawing.
import icons { Icon }
import ../rules/camera { max_zoom }
import ../rules/gesture { Pen }
import ../state/pointer
import ../state/session
import ../state/viewport

pub view Toolbar() {
  <div class="toolbar">
    <div class="cluster" role="group" aria-label="Tools">
      <Tool pen={none}><Icon name={icons.mouse_pointer_2}/>"Select"</Tool>
      <Tool pen={Pen.oval}><Icon name={icons.circle_dot}/>"Dent"</Tool>
      <Tool pen={Pen.freehand}><Icon name={icons.lasso}/>"Trace"</Tool>
      <Tool pen={Pen.patch}><Icon name={icons.bandage}/>"Repair"</Tool>
    </div>
    <div class="cluster end">
      <IconButton
        label="Undo"
        disabled={not session.book.can_undo}
        on.click={session.book.step_back()}
      >
        <Icon name={icons.undo_2}/>
      </IconButton>
      <IconButton
        label="Redo"
        disabled={not session.book.can_redo}
        on.click={session.book.step_forward()}
      >
        <Icon name={icons.redo_2}/>
      </IconButton>
    </div>
    <div class="cluster">
      <IconButton
        label="Zoom out"
        class="wide-only"
        disabled={viewport.current.zoom <= 1.0}
        on.click={viewport.zoom_by(0.5)}
      >
        <Icon name={icons.zoom_out}/>
      </IconButton>
      <IconButton
        label="Zoom in"
        class="wide-only"
        disabled={viewport.current.zoom >= max_zoom}
        on.click={viewport.zoom_by(2.0)}
      >
        <Icon name={icons.zoom_in}/>
      </IconButton>
      <IconButton label="Show the whole fuselage" on.click={viewport.show_whole()}>
        <Icon name={icons.maximize}/>
      </IconButton>
    </div>
  </div>
}

view Tool(pen: Pen?, children: view()) {
  <button class="ghost tool" aria-pressed={pointer.pen == pen} on.click={pointer.take_up(pen)}>
    children()
  </button>
}

pub view IconButton(label: Str, children: view(), ...button) {
  <button type="button" class="icon ghost" aria-label={label} data-tip={label} ...>
    children()
  </button>
}
