// The bar along the top of the page.
import icons { Icon }
import uploads
import widgets/menus { Menu, MenuItem }
import widgets/tabs
import ../state/files
import ../state/screen { Screen }
import ./toolbar { IconButton }

pub view Masthead() {
  <header class="masthead dark">
    <h1><Icon name={icons.plane}/><span>"Dent Chart"</span></h1>
    <tabs.Tabs
      id="screens"
      aria-label="Screens"
      items={Screen.all}
      selected={screen.current}
      on.select={screen.open(value)}
    >
      view label(item) { {item.label} }
    </tabs.Tabs>
    <div class="actions">
      <FileButtons/>
      <IconButton label="Help" on.click={screen.show_help(true)}>
        <Icon name={icons.circle_question_mark}/>
      </IconButton>
      <button class="primary" aria-label="Print register" on.click={Window.print()}>
        <Icon name={icons.printer}/>
        <span class="wide-only">"Print register"</span>
      </button>
    </div>
  </header>
}

view FileButtons() {
  <Menu class="ghost" aria-label="New">
    view label() {
      <Icon name={icons.file_plus}/><span class="wide-only">"New"</span>
    }
    <MenuItem on.click={files.start_blank()}>"Blank chart"</MenuItem>
    <MenuItem on.click={files.start_example()}>"Example chart"</MenuItem>
  </Menu>
  <uploads.FileButton
    class="ghost"
    aria-label="Open"
    accept=".json"
    multiple={false}
    on.files={for file in value { files.open(file) }}
  >
    <Icon name={icons.folder_open}/>
    <span class="wide-only">"Open"</span>
  </uploads.FileButton>
  <Menu class="ghost" aria-label="Download">
    view label() {
      <Icon name={icons.download}/><span class="wide-only">"Download"</span>
    }
    <MenuItem on.click={files.download_chart()}>"The chart, to open later"</MenuItem>
    <MenuItem on.click={files.download_register()}>"The register, as a spreadsheet"</MenuItem>
  </Menu>
}
