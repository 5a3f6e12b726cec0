// The bar along the top of the page.
import icons { Icon }
import widgets/tabs
import ../state/screen { Screen }
import ./toolbar { IconButton }

pub view Masthead() {
  <header class="masthead dark">
    <h1><Icon name={icons.plane}/><span>"Dent Chart"</span></h1>
    <tabs.Tabs
      id="screens"
      aria-label="Screens"
      items={Screen.all}
      selected={screen.current}
      on.select={screen.open(value)}
    >
      view label(item) { {item.label} }
    </tabs.Tabs>
    <div class="actions">
      <IconButton label="Help" on.click={screen.show_help(true)}>
        <Icon name={icons.circle_question_mark}/>
      </IconButton>
      <button class="primary" aria-label="Print register" on.click={Window.print()}>
        <Icon name={icons.printer}/>
        <span class="wide-only">"Print register"</span>
      </button>
    </div>
  </header>
}
