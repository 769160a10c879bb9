# Chain of Ownership Ribbon

This page draws a property's deeds as ribbons of ownership that split and merge, and gives each owner's
exact share on any day. It's for a notary's clerk who has to follow a farm through generations of sales,
gifts and inheritances before a new deed is prepared. It checks the arithmetic of a chain of title, and
knows no law, such as who must inherit or consent. It runs in the browser, and nothing is sent anywhere.

## Starting it

Run `stet run --watch` in this folder, and open http://127.0.0.1:8080. That needs Stet, and Node 22.15
or later. Stet's pages are experimental, and this one has been tried only in Chromium.

## Listing the owners on a day

Press **Paste deeds**, paste this record, and press **Draw the ribbons**.

```
Property: Sítio Boa Vista
Area: 60 ha
record; date;       kind;        from;      to;                         share; note
T-1;    14/03/1930; title;       ;          Ana Prado
R-2;    02/05/1961; inheritance; Ana Prado; Rui Prado (2/3), Eva Prado; all
R-3;    19/11/1984; sale;        Rui Prado; Davi Lima;                  1/4;   Paid in cattle
R-4;    01/03/1990; mortgage;    Eva Prado; Banco Sul;                  1/4
Av-5;   09/06/2001; release;     ;          ;                           R-4
```

Set the date above the list of owners to 1 January 1995, and press **Copy the owners**. The clipboard
then has this text, which can be recited in a new deed.

```
Sítio Boa Vista: owners at the end of 1 Jan 1995
Rui Prado: 5/12, 25 ha
Eva Prado: 4/12, 20 ha
  Mortgage R-4 to Banco Sul, on 1/4 of the property
Davi Lima: 3/12, 15 ha
Total: 12/12, 60 ha
```

You can also drag the date, or step from deed to deed. Click an owner or a ribbon to trace that share
back to the title, and copy the trace as text. Zoom with the wheel, a pinch, or + and −, or press a pin
such as "5 deeds" to open a crowded year. **Deeds** shows the record as a table. **New deed** checks one
more deed against the chain as you type it. **Histories** has four invented farms, and your own records.

## The rules

### Shares, breaks and traces

1. Shares are exact fractions, of any size, that always total one whole property. A record has one
   title, which is taken on trust, and no deed before it. Deeds are taken by date, and those of one day
   from the top down.
2. A deed that conveys more than its giver held is a **break**, and none of it is applied. So is a deed
   for "all" from someone who held nothing.
3. A later deed that depends on a break is **flagged**. There are two ways to depend on one.
   - *The share never came.* The giver was to receive from a break, and now either falls short, which
     is a break too, or conveys "all" or a part "of share", which may come to less than it would have.
     Their receivers then await the share in turn. Selling a stated share that they hold anyway isn't
     flagged. They await it, whatever its size, until a deed for "all" of theirs is applied.
   - *The share was kept.* A break's giver has signed away a share that never left. Their holding is
     **contested** until it's all gone, and every deed that passes any of it on is applied but
     flagged. If they held nothing, that goes for their next holding, whatever the sizes, from the
     deed that brings it. That deed isn't flagged for it, and a holding after that one is clear of it.

   A flag names every break that the deed depends on. A break that comes of earlier ones passes the
   blame back to them.
4. A share depends on the deeds that added to it or took from it since its owner last held nothing, on
   any break of theirs since their previous holding ended, and on whatever their givers' shares depended
   on. Its **trace** lists those, the title, and every break that one of them is flagged for. When part
   of a merged holding is traced, it's put down to each source in proportion.
5. A share that's contested, or that depends on a flagged deed, is never traced "with no break". Those
   words are about what the owner holds. If they also await a share at that moment, the trace goes on
   "Bia also awaits a share from the break at R-2.", and names every such break, with the blame passed
   back as in rule 3. That adds no deed to its list.
6. What a break would have conveyed is a **claim on paper**, which is shown and never counted.
   - A break for a stated share gives its receivers all of that share on paper, by their portions. It
     takes as much from the giver's own claim, down to nothing, whatever the giver holds.
   - A deed for "all" or a part "of share" passes on that part of the giver's claim. If it's a break,
     it adds that part of their holding. If they had neither, the claim's size is unknown.
   - A stated share that's applied moves no claim. One person's claims add up, even past the whole
     property. A size that's unknown stays so when it's added to, divided or partly sold.
7. Rule 3 ignores size, so a break that comes of earlier ones isn't counted as one of its own. But if
   it's for a stated share, and its giver's holding and claim on paper just before it together fall
   short of that, its reason ends "Even with all that Bia had on paper, it would be 39/50 short." Each
   break that it depends on is then listed with "Mending it won't be enough for R-3." Neither is said
   if the claim's size is unknown. Both take the earlier deeds' shares as written, and their absence
   doesn't promise that mending will be enough.

### Charges

8. A **charge** is a mortgage, an attachment or a usufruct (hipoteca, penhora, usufruto). It lies on the
   holding of its one giver, and its share is read as a sale's. With no giver, or a dash, it lies on the
   whole property, and its share is read as a title's. The whole "to" cell is its holder, who is
   required and may be the giver. Charges may overlap, so those on one share can add up to more than
   it. None ranks above another, or passes to another holder.
9. A **release** (cancelamento, baixa) ends the whole of the charge whose reference is in its share
   cell. Nothing else ends one, not even an auction, a sale to its holder or a usufructuary's death.
10. Charges and releases are dated and taken among the deeds, as rule 1 says. They aren't counted as
    deeds, are never breaks or flagged, and have no part in any share, break, flag, claim on paper or
    trace's list of deeds. A new deed can't be dated before the last deed, charge or release.
11. A charge is spread evenly over a holding. An applied deed for a third of that holding passes on a
    third of each charge on it, divided by the receivers' portions. A break passes on none. So until
    it's released, a charge's parts total exactly what it first lay on, and no owner's part of it
    exceeds their share. A charged share is never listed, copied, traced or passed on in New deed
    without naming each of its charges, in the order taken. The page also lists all that are in force.
12. A charge for more than its giver holds, or from someone with nothing, lies on just what they hold,
    and never grows. It's in force, with the warning "Ana held only 1/2, which is 1/4 short." or "Ana
    held nothing." If they await a share then, the warning adds "It depends on the break at R-3.", and
    names every such break. A charge that their holding covers has no warning, whatever they await.

### Writing a record

13. A record has a line for each deed, charge and release, with its cells in the example's order. Tabs,
    bars and CSV work too, and so do the Portuguese words. The day comes before the month. Of two
    Property or Place lines, the later counts. A line that begins with `#` and no digit is a remark.
14. A share of `1/4`, `25%` or `15 ha` is of the whole property, which has one area. `all` and `1/2 of
    share` are of what the giver holds. An inheritance with an empty share conveys all, even if a
    separator too many has pushed its share into the note. Receivers share equally, apart from a portion
    in brackets. A deed has one giver, so people who sell together get a line each, which is judged alone.
15. Names are the same person if they differ only in capitals, accents, invisible marks or how wide the
    spaces are. Two people with one name have to be told apart, as by "Filho". A name that's in a deed
    is spelled as it is there, even if a charge has it first. A holder is shown as written, isn't among
    the people that the editor counts, and gets no caution.
16. A comma parts two receivers, so "Agro Vale, Ltda." is two. The editor and New deed caution when a
    receiver's whole name is Ltda, SA, S/A, ME, EPP, Eireli, Filho, Neto, Júnior or Sobrinho, whatever
    its capitals, accents and dots. It can still be drawn. Other endings, such as "Filha" or "Jr.", get
    no caution.
17. A record isn't drawn if it has a line that can't be read, since a skipped deed would cause false
    breaks. These lines could be misread, so they're **refused** too. What's said of deeds here goes for
    charges and releases as well.
    - A line can't hold two deeds, whichever separators they have, and a cell can't run over several
      lines. Cells that run on count as a deed if they have two of these three: a date in figures, even
      `1/1/50`; a known kind in the next cell; and a share, after two more cells or any further on. So
      `R-3; 1/1/1950; escritura; Ana; Eva` is taken for part of a note, and the note `Escritura,
      12/03/1940, livro 2, fls 3, Recife, 15 ha` is refused until it's reworded.
    - A remark can't hold a deed that could be read.
    - Between commas, a share can't be an unquoted whole number with a digit straight after its comma,
      as in `1,5 ha` or `1.000,5 ha`. Write `"1,5 ha"`, or `"1",2nd book`. With a space, `1, 5 ha` is a
      share of 1 and a note.
    - A row of column names can't have a known name in another's place. The known names are the
      example's seven, and registro, data, ato, de, transmitente, para, adquirente, parte and nota,
      whatever their capitals and accents. Every place from the seventh on is the note's. Other names
      pass if the second is "date" or "data", so nothing notices "comprador" before "vendedor".
    - A reference can't come twice, and nor can a line that has none. Such lines are the same if their
      cells are, apart from separators, quotes, spacing and empty cells at the end. A deed that's typed
      again with another spelling or note counts twice. A line with no reference is shown as "Line 3",
      and no other line can then have that name in writing.
    - A release can't have a giver or a receiver, and its charge has to be in force. It can't go by a
      name such as "Line 3", unless that's written in the charge's own first cell. So a new heading,
      remark or empty line never changes which charge a release ends.

### What's shown and copied

18. **Copy the owners** copies exactly the owners' shares at the cursor, even while a trace of another
    moment is open. It changes neither the record, the cursor nor the trace. Before the title there's
    no button.
    - The first line names the property, and ends "owners at the end of 19 Nov 1984", or partway
      through a day "owners after R-2, on 1 Jan 1950".
    - Each owner has a line, in the page's order and spelling. A contested owner's ends " (contested)".
      Claims on paper are left out.
    - Every share is over the least denominator that the shares have in common, however large, and the
      numerators add up to it. A sole owner has 1/1. The page itself shows fractions in lowest terms.
    - Each charge on an owner's share has a line under theirs, indented by two spaces and in the page's
      order. Its part is in lowest terms, and a part of 1 reads "on the whole property".
    - Hectares are written as on the page, with ≈ where they're rounded, so they may not add up to the
      total's. A record with no area has none.
19. The years beside the count of deeds are the deeds' own. The table calls a charge "In force" or
    "Released" as it is at the record's end, wherever the cursor is. Its search finds a date as it's
    shown, as the record writes it, or as `17/08/1964` or `1964-08-17`. Any part of one matches, so
    `1/4` also finds a deed dated `21/4/1950`.
20. Each deed has some width of its own in the picture, so the years aren't evenly spaced. Charged
    stretches of ribbon are dotted. Dots, hatching and the dashes of a claim on paper keep about five
    pixels clear of every name and fraction, so a small stretch shows few marks or none until it's zoomed.
21. A label shows its whole fraction or none, and no edge of the picture cuts it. Names are measured in
    the device's own font. Where there's little room, a label has just a first name, if nobody else has
    it, and then no fraction, and then it's left out.
22. A swipe on the ribbons that scrolls the page leaves the cursor, the zoom and any trace alone. So one
    finger moves nothing until it has gone 20 pixels, more across than up or down, or is lifted without
    having scrolled.

### Keeping records

23. Your records are kept in this browser, and can be edited, downloaded and removed. One that's now
    refused stays in Histories, and opens from there in the editor, with the line marked. If the
    browser's storage is full or blocked, the page says so, and the change is gone after a reload.
24. Edit, New deed and Remove begin from a record's latest save, in whichever tab that was made. If two
    tabs change it at the same time, both versions are kept, and the page says so.

## Known limits

Some records are refused or misread.

- A sound line is refused if its note has a date between separators that are tried before the line's
  own, as with `"Livro 2; 12/03/1940; fls 3"` in a CSV line. The order is tab, semicolon, bar and comma.
- A CSV heading keeps its quotes if its value has a cell of its own. So `Area:,"121,5 ha"` is refused,
  and a property's name shows its quotes.
- There's no caution when `Rui 2/3, Eva 1/3` makes the portions part of the names, when `Rui & Eva`,
  `Rui / Eva` or `-` is one owner, or when `"Agro Vale, Ltda.", Rui` is three.
- Nor is there one when a share of `1.000` conveys the whole farm, or when a year is mistyped as 2940.
  The page then opens on that day, and New deed offers it as its date.

Some things on the page can mislead.

- In the editor, Tab types two spaces, so it neither begins a cell nor leaves the text. To reach the
  buttons by keyboard, press Escape, Keep editing and then Tab.
- A click on a name in the picture can trace someone else, if the name reaches over their ribbon.
- The tags of long references in capitals can overlap under the pins.
- A sole owner's charge on their whole share reads "on 1" in the list.
- Hectares are rounded to two decimals, so `0,0040 ha` is "≈0 ha". With such shares, a charge's part
  can run to 60 digits after 60 deeds, and has no percentage or hectares beside it.
- A deed that New deed adds counts as recorded, and the copied owners don't say that it's a draft.
- Without a graphics card, 100 deeds opened in under a second, 300 zoomed jerkily, and 1,000 took eight
  seconds to open and were too dense to read. A hundred charges in force doubled that time.

Some ways of keeping records can surprise.

- If the record that was last open is now refused, the page starts on Santa Eulália without saying why.
- A tab goes on showing, copying and downloading its older record after another tab has changed it.
- Edit replaces the only copy of a record, with no Undo. Remove doesn't ask first, and its Undo is gone
  after eight seconds. If two tabs save within a few milliseconds, one save could be lost.

## What's proved, and what's only tested

The proofs are about what's worked out from a record, and hold for every record. Reading the pasted
text is only tested, and so is putting the answers into words and pictures. So a line that's misread or
missed can still give wrong owners. The proofs take Stet's big integers, dates and sorts on trust, and
don't promise that the page always reaches an answer. These things are proved.

- Every deed is taken once, in order of date, and those of one day in the order that they were read.
  Every charge and release is taken once, in order of date. A day's holdings and charges follow just the
  lines up to that day.
- The holdings total exactly one whole after every deed, and nobody's is negative. A deed is applied
  exactly when it conveys something and its giver holds that much. The giver then loses just that, each
  receiver gains just their portion, and nobody else's share changes. A break changes nothing.
- A deed is flagged exactly when rule 3 says, and names just the breaks that it depends on. The list of
  breaks has those that don't come of an earlier one, each with just the deeds that depend on it. It's
  empty only if every deed was applied.
- A trace lists exactly the deeds of rule 4, from the latest back, and concludes "with no break" just
  when none of them is a break. It never does for a share that's contested or that depends on a flagged
  deed, and it lists every break that contests the share. After a break, its giver's holding, or their
  next if they held nothing, is contested until it's all gone, and its trace lists that break.
- A trace has a sentence about an awaited share exactly when its owner awaits one by rule 3, and finds
  just the breaks that it's awaited from. Shares, flags and traced deeds go by the deeds alone, so no
  charge or release changes them.
- A charge first lies on every share in full, or on its giver alone, for the lesser of what it's for and
  what they hold. It keeps that size, and stays in force until a release with its reference. An applied
  deed moves the same proportion of it as of its giver's holding, by the receivers' portions, and
  nothing else moves it. The charges that a deed is said to pass on are just those, with the exact parts.
- The list of owners has everyone who holds something, once each, from the largest share down. Each has
  their exact share, and is marked as contested exactly when rule 3 says. Each owner, and each trace,
  has just the charges on that share, in the order taken and with their exact parts. A charge's listed
  parts total exactly what it first lay on, and none exceeds its owner's share.
- The owners to be copied are the same people, with the same marks and charges. Each numerator, over the
  common denominator, is exactly that owner's share, and the numerators add up to it.
- A save puts the new text in the list of your records, and replaces nothing there but the very text
  that you began to edit. That the browser then stores the list isn't proved.
- Unless the browser has taken the text, the only message that copying can show is an error. That rests
  on Stet's experimental model of a page.

The claims take rule 3 from rules/dependence.stet, and rule 4 from the top of rules/sources.stet. Those
definitions never run, and call none of the code that they judge. No proof can show that they say what
the rules above do, so tests also have answers that were worked out by hand. That a deed's receivers are
different people who each get something is checked each time that a record is read.

These things are only tested.

- Reading a record is tested on generated deeds, which are written in many forms and have to be read as
  they were meant. Run together or put behind a `#`, deeds, charges and releases have to be read or
  refused, and never left out. Tests also cover the refusals and cautions, who is who, the portions, the
  charge that a release names, and that the deeds are read the same without the charges.
- The order of a charge or a release within its day is tested, and so is all of a charge's warning.
- The claims on paper, rule 7, the order of equal owners and that a flag names each break once and in
  order are tested. So is how fractions are reduced, written, rounded and added up for display.
- Plain models check the chain, the charges, how much of a share came by each deed, and the copied text
  with its least denominator. The copy's order and hectares are tested by examples.
- On generated histories, a new deed for an owner's stated share has to be sound unless that's
  contested, and to change nothing before it. The first deed that mending a break would change has to be
  flagged, or be a break itself.
- Page tests read back the figures, the wording, the flags and the ribbons' thicknesses, and so which
  day and which owner the page asks about. They try labels in one font, and touch only as Chromium
  emulates it. A mask has to keep the marks from each label, but how clear was only measured by hand.
- The rest of saving is tested, which is the text that a tab begins from, removing and undoing, and
  asking before the editor's text is lost.

## The code

`stet prove` proves the claims, and `stet test` runs the tests, which need Chromium. `stet release`
writes the site to site/dist.

| In site/src | |
|-|-|
| rules/ | Fractions, holdings, the chain, flags, sources and charges, with their claims |
| reading/ | From pasted text to deeds |
| history, tracing, recital | The owners, breaks and traces that are listed and copied, with their claims |
| drafting, clues, wording | What else the page says about a record |
| drawing/ | The picture's geometry, as plain functions |
| lettering, pointing | How much room a label takes, and what a finger or the mouse meant |
| keeping | What a save may do to the kept records, with its claims |
| desk, stage, shelf | The state: what's open, how it's zoomed, and what's saved |
| views/ | The markup and its styles |

An *event* is the title or a deed. A *stop* is an event, a charge or a release. The rules for shares go
by events, and the cursor, the picture and the table go by stops. Their numbers are an `EventNumber` and
a `StopNumber`, which the compiler won't let you mix.

The page uses Stet's look, data_table, gestures, code_view's field, uploads' button, icons, dialog,
menus, tabs, toasts and tooltips. It leaves these parts.

- zoomable scales a whole picture, but here only time stretches and the labels keep their size.
- tree_view would repeat deeds, since the branches of a trace join again.
- panes isn't needed for two columns that stack on a phone.
- combobox would add little to a select of a few owners, and receivers are mostly new names.
- shortcuts is for keys across a page, and these belong to the ruler or the picture.
