// How a record is written.
import ../reading/columns

pub view FormatGuide() {
  <div class="guide">
    <p>"Write a line for each deed, in any order, or copy the rows of a spreadsheet:"</p>
    <p><code>{columns.order}</code></p>
    <dl>
      <dt>"Date"</dt>
      <dd>
        "The day comes first, as in 31/12/1950. Deeds of one day are taken from the top down."
      </dd>
      <dt>"Kind"</dt>
      <dd>
        "One "
        <code>"title"</code>
        ", with no giver, says who first held the whole. Other deeds are a sale, gift, inheritance, exchange, auction or transfer."
      </dd>
      <dt>"To"</dt>
      <dd>
        "Receivers share equally, apart from a portion in brackets: "
        <code>"Ana (1/2), Rui, Eva"</code>
      </dd>
      <dt>"Share"</dt>
      <dd>
        <code>"1/4"</code>", "
        <code>"25%"</code>
        " or "
        <code>"15 ha"</code>
        " is of the whole property. "
        <code>"all"</code>" or "<code>"1/2 of share"</code>" is of what the giver holds."
      </dd>
      <dt>"Charges"</dt>
      <dd>
        "A mortgage, attachment or usufruct lies on its one giver's holding, or with no giver on the whole property. Its holder goes under “to”: "
        <code>"R-2; 1/3/1940; mortgage; Ana; Banco Sul; 1/4"</code>
      </dd>
      <dd>
        "Only a release ends one. It names nobody, and has the charge's reference as its share: "
        <code>"Av-5; 9/6/1970; release; ; ; R-2"</code>
      </dd>
    </dl>
    <p>
      "Portuguese works too: título, venda, doação, herança, hipoteca, penhora, usufruto, cancelamento, baixa, tudo, 1/2 da parte. Nothing leaves this browser."
    </p>
  </div>
}
