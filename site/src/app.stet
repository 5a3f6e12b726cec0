import icons { Icon }
import widgets/toasts
import widgets/tooltips
import ./views/board { Board }
import ./views/side_panel { SidePanel }
import ./views/toolbar { Toolbar }

view Page() {
  <div class="app">
    <header class="masthead dark">
      <h1><Icon name={icons.plane}/>"Dent Chart"</h1>
    </header>
    <main class="workspace">
      <section class="bench dark" aria-label="Chart"><Toolbar/><Board/></section>
      <SidePanel/>
    </main>
    <toasts.ToastList/>
    <tooltips.Tooltips/>
  </div>
}
