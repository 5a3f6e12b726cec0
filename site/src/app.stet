import widgets/dialog
import widgets/tabs
import widgets/toasts
import widgets/tooltips
import ./state/commands
import ./state/files
import ./state/screen
import ./state/session
import ./views/board { Board }
import ./views/help { Help }
import ./views/masthead { Masthead }
import ./views/report { Report }
import ./views/side_panel { SidePanel }
import ./views/toolbar { Toolbar }

view Page() {
  <div class="app" on.keydown={commands.press(event)} on.focusin={session.book.end_typing()}>
    <Masthead/>
    if session.book.is_unreadable {
      <p class="alert warning unreadable" role="alert">
        <span>
          "The chart that was saved in this browser couldn't be read, so this is the example. "
          "Your first change will take its place."
        </span>
        <button class="small" on.click={files.download_unreadable()}>
          "Download the saved text"
        </button>
      </p>
    }
    <main>
      <tabs.Panel id="screens" class="screen">
        if screen.current == :chart {
          <div class="workspace">
            <div class="bench dark"><Toolbar/><Board/></div>
            <SidePanel/>
          </div>
        }

        // The register is always drawn, since it's what gets printed from either screen.
        <div class.paper-only={screen.current != :register}><Report/></div>
      </tabs.Panel>
    </main>
    if screen.is_help_open { <Help on.close={screen.show_help(false)}/> }
    <dialog.ConfirmDialog/>
    <toasts.ToastList/>
    <tooltips.Tooltips/>
  </div>
}
