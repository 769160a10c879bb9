// A property's deeds, drawn as ribbons of ownership.
import widgets/dialog
import widgets/toasts
import widgets/tooltips
import ./desk
import ./views/breaks { Breaks }
import ./views/caption { Caption }
import ./views/chart { Chart }
import ./views/editor
import ./views/masthead { Masthead }
import ./views/owners { Owners }
import ./views/trace_panel { TracePanel }
import ./views/zoom_buttons { ZoomButtons }

view Page() {
  <main on.keydown.escape={desk.end_trace()} on.paste={editor.take_paste(event)}>
    <Masthead/>
    <div class="sheet book">
      <div class="toolbar">
        <p class="hint">"Scroll to zoom, and drag the date."</p>
        <ZoomButtons/>
      </div>
      <Chart/>
      <Caption/>
    </div>
    <aside class="sheet">
      <Owners/>
      if desk.traced is some(traced) { <TracePanel traced={traced}/> } else { <Breaks/> }
    </aside>
    <editor.Editor/>
    <dialog.ConfirmDialog/>
    <tooltips.Tooltips/>
    <toasts.ToastList/>
  </main>
}
