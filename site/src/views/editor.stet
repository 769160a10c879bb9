// The dialog in which a record is pasted or corrected.
import browser
import page
import router
import uploads
import extra/code_view { CodeField, Mark }
import widgets/dialog
import widgets/toasts
import ../desk
import ../keeping { Kept }
import ../reading/cells
import ../reading/record { Problem, Reading }
import ../wording
import ./format_guide { FormatGuide }
import ./name_cautions { NameCautions }

// `original` is the text that would be left if the changes were thrown away.
data Session { heading: Text, original: Text, replacing: Kept? }

var session: Session? = none
var draft = ""

live has_changes =
  @session is some(current) and @draft != current.original and not @draft.is_blank()

task guard_changes {
  run while @has_changes

  await router.ask_before_leaving("Throw away these changes?")
}

pub fn begin_record(pasted: Str) {
  @session = Session { heading: "Paste the recorded transfers", original: "", replacing: none }
  @draft = pasted
}

pub fn edit_record(text: Str, kept: Kept?) {
  @session = Session { heading: "Edit the record", original: text, replacing: kept }
  @draft = text
}

pub fn edit_open_record() {
  desk.catch_up()
  edit_record(desk.text, desk.own)
}

// Text that's pasted onto the page itself is taken to be a record.
pub fn take_paste(event: TextEvent) {
  if event.in_text_field or event.text.is_blank() or page.exists("dialog") { return }
  event.prevent_default()
  begin_record(event.text)
}

action close() {
  skip if running

  if @has_changes {
    if not await dialog.confirm(
      "Throw away these changes?",
      accept: "Throw away",
      decline: "Keep editing",
      is_destructive: true,
    ) {
      return
    }
  }

  @session = none
}

action open_file(file: File) {
  queue if running

  bytes = await Files.read_bytes(file)
    else return toasts.show("That file couldn't be read.", kind: :error)
  if bytes.has(0) {
    return toasts.show("That isn't a text file. Save it as CSV, or copy its rows.", kind: :error)
  }

  if not @draft.is_blank() {
    if not await dialog.confirm(
      "Replace this text with the file's?",
      accept: "Replace",
      decline: "Keep editing",
      is_destructive: true,
    ) {
      return
    }
  }

  // A spreadsheet in Brazil often saves its CSV as Windows-1252.
  text = bytes.utf8().map(it => Text(it)) else TextDecoder("windows-1252").decode(bytes)

  // An old Mac ends its lines in CR alone.
  if @session is not none { @draft = text.replace("\r\n", "\n").replace("\r", "\n") }
}

pub view Editor() {
  if @session is some(current) { <Form session={current}/> }
}

view Form(session: Session) {
  live reading = record.read_record(@draft)
  live problems: List<Problem> = if @reading is :refused(found) and not @draft.is_blank() {
    found
  } else {
    []
  }

  fn draw() {
    desk.save(@draft, session.replacing)
    @session = none
  }

  <dialog.Dialog class="editor" aria-label={session.heading} on.close={close()}>
    <h2>{session.heading}</h2>
    <div class="parts">
      <div class="text">
        <CodeField
          aria-label="Record"
          value={edit @draft}
          marks={marks(@draft, @problems)}
          placeholder={example}
          autofocus
        />
        <Verdict reading={@reading} problems={@problems}/>
      </div>
      <FormatGuide/>
    </div>
    <footer>
      <uploads.FileButton
        accept=".txt,.csv,.tsv,text/*"
        multiple={false}
        on.files={for file in value { open_file(file) }}
      >
        "Open a file"
      </uploads.FileButton>
      if @draft.is_blank() {
        <button type="button" on.click={@draft = example}>"Start from the example"</button>
      }
      <button type="button" class="ghost cancel" on.click={close()}>"Cancel"</button>
      <button type="button" class="primary" disabled={@reading is :refused(_)} on.click={draw()}>
        "Draw the ribbons"
      </button>
    </footer>
  </dialog.Dialog>
}

view Verdict(reading: Reading, problems: [Problem]) {
  <div class="verdict" role="status">
    if reading is :read(found) {
      <p class="ready">
        "Read {wording.tally(found.acts())}, naming {found.names.size.with_noun("person", "people")}."
      </p>
      <NameCautions names={found.names} receivers={found.receivers()}/>
      <p class="names">{found.names.sorted_by(name => cells.plain(name)).join(" · ")}</p>
    }
    for problem in problems key problem.line {
      <p class="problem"><b>"Line {problem.line}: "</b>{problem.reason}</p>
    }
  </div>
}

fn marks(text: Str, problems: [Problem]) -> List<Mark> {
  lines = text.lines()
  problems.map(problem => Mark { line: problem.line, start: 0, end: lines[problem.line - 1].size })
}

const example = """
  Property: Sítio Boa Vista
  Area: 60 ha

  T-1; 14/03/1930; title; ; Ana Prado
  R-2; 02/05/1961; inheritance; Ana Prado; Rui Prado, Eva Prado; all
  R-3; 19/11/1984; sale; Rui Prado; Davi Lima; 1/4
  """
