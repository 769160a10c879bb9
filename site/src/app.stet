// A property's deeds, drawn as ribbons of ownership.
import widgets/dialog
import widgets/toasts
import widgets/tooltips
import ./desk
import ./views/book { Book }
import ./views/breaks { Breaks }
import ./views/editor
import ./views/masthead { Masthead }
import ./views/owners { Owners }
import ./views/trace_panel { TracePanel }

view Page() {
  <main on.keydown.escape={desk.end_trace()} on.paste={editor.take_paste(event)}>
    <Masthead/>
    <Book/>
    <aside class="sheet">
      <Owners/>
      if desk.traced is some(traced) { <TracePanel traced={traced}/> } else { <Breaks/> }
    </aside>
    <p class="hint">
      "Click an owner or a ribbon to trace that share back. Drag the date to any day, and scroll or pinch to open up crowded years."
    </p>
    <editor.Editor/>
    <dialog.ConfirmDialog/>
    <tooltips.Tooltips/>
    <toasts.ToastList/>
  </main>
}
