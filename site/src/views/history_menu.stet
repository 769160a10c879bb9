// The menu of invented histories and of the clerk's own records.
import browser
import icons { Icon }
import locale
import widgets/menus
import widgets/toasts
import ../desk
import ../keeping { Kept }
import ../samples { Sample }
import ../shelf
import ./editor

pub view HistoryMenu() {
  <menus.Menu>
    view label() { <Icon name={icons.book_open}/>"Histories" }
    for sample in Sample.all {
      <menus.RadioItem
        checked={desk.source == :sample(sample)}
        on.click={desk.open(:sample(sample))}
      >
        <Choice name={sample.label} detail={sample.summary}/>
      </menus.RadioItem>
    }
    if not shelf.records.is_empty() { <hr/> }
    for kept in shelf.records {
      <menus.RadioItem checked={desk.own?.id == kept.id} on.click={open_kept(kept)}>
        <Choice name={kept.property} detail="Yours, saved {locale.date_time(kept.saved)}"/>
      </menus.RadioItem>
    }
    <hr/>
    <menus.MenuItem on.click={Files.download(File([desk.text], "{desk.opened.property}.txt"))}>
      "Download this record"
    </menus.MenuItem>
    if desk.own is not none {
      <menus.MenuItem on.click={remove_open_record()}>"Remove this record"</menus.MenuItem>
    }
  </menus.Menu>
}

view Choice(name: Str, detail: Str) {
  <span class="choice"><span>{name}</span><small>{detail}</small></span>
}

// A record that another version of the page kept may need correcting before it can be drawn.
fn open_kept(kept: Kept) {
  if desk.is_readable(kept.text) {
    desk.open(:own(kept))
  } else {
    editor.edit_record(kept.text, kept)
  }
}

action remove_open_record() {
  overlap if running

  desk.catch_up()
  kept = desk.own else return
  shelf.remove(kept.id)
  desk.open(:sample(:santa_eulalia))
  if await toasts.show_with_button("{kept.property} is removed.", "Undo") {
    desk.save(kept.text, none)
  }
}
