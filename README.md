# Chain of Ownership Ribbon

A property's deeds, drawn as ribbons of ownership that split and merge. It's for a notary's clerk
who has to follow a farm through generations of sales, gifts and inheritances before a new deed is
prepared. It runs in the browser, and nothing is sent anywhere.

It's written in Stet, whose pages are experimental, and has been tried only in Chromium. It checks
the arithmetic of a chain of title. It knows no law, such as who must inherit or consent.

    stet run --watch    # serves it at http://127.0.0.1:8080
    stet test           # needs Node 22.15 or later, and Chromium
    stet prove
    stet release        # writes the site to site/dist

## Using it

- **Open** one of four invented farms from Histories, or **paste** your own deeds. Yours are kept
  in this browser, and can be edited, downloaded and removed.
- **Drag the date,** type one, or step from deed to deed, to list the owners on any day, with the
  charges on each share and all that are in force. Charged stretches of ribbon are dotted.
- **Copy the owners** as text, with their shares over one denominator and the charges on each, to
  recite them in a new deed.
- **Zoom** with the wheel, a pinch, or + and −. Press a pin such as "5 deeds" to open a crowded year.
- **Click an owner or a ribbon** to trace that share back to the title, and copy the trace as text.
- **Search** the table under Deeds. A date is found as it's shown, as the record writes it, or as
  `17/08/1964` or `1964-08-17`. Any part of one matches, so `1/4` also finds a deed dated `21/4/1950`.
- **New deed** checks one more deed against the chain as you type it, and names the charges that
  it would pass on.

A record has a line for each deed, charge and release. Tabs, bars and CSV work too, and so do the
Portuguese words.

    Property: Sítio Boa Vista
    Area: 60 ha
    record; date;       kind;        from;      to;                         share; note
    T-1;    14/03/1930; title;       ;          Ana Prado
    R-2;    02/05/1961; inheritance; Ana Prado; Rui Prado (2/3), Eva Prado; all
    R-3;    19/11/1984; sale;        Rui Prado; Davi Lima;                  1/4;   Paid in cattle
    R-4;    01/03/1990; mortgage;    Eva Prado; Banco Sul;                  1/4
    Av-5;   09/06/2001; release;     ;          ;                           R-4

A share of `1/4`, `25%` or `15 ha` is of the whole property. `all` and `1/2 of share` are of what the
giver holds. Receivers share equally, apart from a portion in brackets.

## The rules

1. Shares are exact fractions, of any size, that always total one whole property.
2. A deed that conveys more than its giver held is a **break**, and none of it is applied. So is a
   deed for "all" from someone who held nothing.
3. A later deed that depends on a break is **flagged**. There are two ways to depend on one.
   - *The share never came.* The giver was to receive from a break, and now either falls short, which
     is a break too, or conveys "all" or a part "of share", which may come to less than it would have.
     Their receivers then await the share in turn. Selling a stated share that they hold anyway isn't
     flagged. They await it, whatever its size, until a deed for "all" of theirs is applied.
   - *The share was kept.* A break's giver has signed away a share that never left. Their holding is
     **contested** until it's all gone, and every deed that passes any of it on is applied but
     flagged. If they held nothing, that goes for their next holding, whatever the sizes, from the
     deed that brings it. That deed isn't flagged for it, and a holding after that one is clear of it.

   A flag names every break that the deed depends on. A break that comes of earlier ones passes the
   blame back to them.
4. A share depends on the deeds that added to it or took from it since its owner last held nothing,
   on any break of theirs since their previous holding ended, and on whatever their givers' shares
   depended on. Its trace lists those, the title, and every break that one of them is flagged for.
5. A share that's contested, or that depends on a flagged deed, is never traced "with no break".
   So after a break, its giver's holding never is, or their next if they held nothing.
   Those words are about what the owner holds. If they also await a share at that moment, the trace
   goes on "Bia also awaits a share from the break at R-2.", and names every such break, with the blame
   passed back as in rule 3. That adds no deed to its list.
6. What a break would have conveyed is a **claim on paper**, which is shown and never counted.
   - A break for a stated share gives its receivers all of that share on paper, by their portions. It
     takes as much from the giver's own claim, down to nothing, whatever the giver holds.
   - A deed for "all" or a part "of share" passes on that part of the giver's claim. If it's a break,
     it adds that part of their holding. If they had neither, the claim's size is unknown.
   - A stated share that's applied moves no claim. One person's claims add up, even past the whole
     property. A size that's unknown stays so when it's added to, divided or partly sold.
7. Rule 3 ignores size, so a break that comes of earlier ones isn't counted as one of its own. But if
   it's for a stated share, and its giver's holding and claim on paper just before it together fall
   short of that, its reason ends "Even with all that Bia had on paper, it would be 39/50 short." Each
   break that it depends on is then listed with "Mending it won't be enough for R-3." Neither is said
   if the claim's size is unknown. Both take the earlier deeds' shares as written, and their absence
   doesn't promise that mending will be enough.
8. These lines could be misread, and are refused. A kept record that has one stays in Histories, and
   opens from there in the editor, with the line marked.
   - Between commas, a share can't be an unquoted whole number with a digit straight after its comma,
     as in `1,5 ha` or `1.000,5 ha`. Write `"1,5 ha"`, or `"1",2nd book`. With a space, `1, 5 ha` is
     still a share of 1 and a note.
   - A row of column names can't have a known name in another's place. The known names are the seven
     above, and registro, data, ato, de, transmitente, para, adquirente, parte and nota, whatever their
     capitals and accents. Every place from the seventh on is the note's. Other names pass, so long as
     the second is "date" or "data", and so nothing notices if "comprador" comes before "vendedor".
   - A reference can't come twice, and nor can a line that has none. Such lines are the same if their
     cells are, apart from separators, quotes, spacing and empty cells at the end. A deed that's typed
     again with another spelling or note counts twice.
9. A comma parts two receivers, so "Agro Vale, Ltda." is two. The editor and New deed caution
   when a receiver's whole name is Ltda, SA, S/A, ME, EPP, Eireli, Filho, Neto, Júnior or Sobrinho,
   whatever its capitals, accents and dots. It can still be drawn, and other endings, such as "Filha"
   or "Jr.", get no caution.
10. A **charge** is a mortgage, an attachment or a usufruct (hipoteca, penhora, usufruto). It lies on
    the holding of its one giver, and its share is read as a sale's. With no giver, or a dash, it lies
    on the whole property, and its share is read as a title's. The whole "to" cell is its holder, who is
    required, may be the giver, and gets no caution.
11. A **release** (cancelamento, baixa) ends the whole charge whose reference is in its share cell. It's
    refused if it has a giver or a receiver, or if that charge isn't then in force. The reference has to
    be written in the charge's own first cell. A charge with none is shown as "Line 3", but a release
    that goes by that is refused, and a kept record with one is treated as in rule 8. So adding a
    heading, a remark or an empty line never changes which charge a release ends. At most it gets a
    line refused, if it gives an unnamed line a name such as "Line 3" that another has in writing.
12. Charges and releases are taken in order among the deeds, under the same rules for references, dates
    and remarks. So a kept record with one behind a `#` is refused, as in rule 8. They aren't counted as
    deeds, and are never breaks or flagged. Taking them out changes no share, break, flag, claim on
    paper or trace's list of deeds. A new deed can't be dated before the last of them.
13. A charge is spread evenly over a holding. An applied deed for a third of that holding passes on a
    third of each charge on it, divided by the receivers' portions. A break passes on none. So until
    it's released, a charge's parts total exactly what it first lay on, and no owner's part of it
    exceeds their share. A charged share is never listed, copied, traced or passed on in New deed
    without naming each of its charges, in the order taken.
14. A charge for more than its giver holds, or from someone with nothing, lies on just what they hold,
    and never grows. It's in force, with the warning "Ana held only 1/2, which is 1/4 short." or "Ana
    held nothing." If they await a share then, the warning adds "It depends on the break at R-3.", and
    names every such break. A charge that their holding covers has no warning, whatever they await.
15. These are the limits of what the page knows about charges.
    - Charges may overlap, so those on one share can add up to more than it. None ranks above another.
    - Only a release ends one, even after an auction, a sale to its holder or a usufructuary's death.
    - A charge can't be released in part, or pass to another holder.
16. **Copy the owners** copies exactly the owners' shares at the cursor, even while a trace of another
    moment is open. It changes neither the record, the cursor nor the trace. Before the title there's
    no button.
    - The first line names the property, and ends "owners at the end of 19 Nov 1984", or partway
      through a day "owners after R-2, on 1 Jan 1950".
    - Each owner has a line, in the page's order and spelling, as in "Eva Prado: 4/12, 20 ha". A
      contested owner's ends " (contested)". Claims on paper are left out.
    - Each charge on an owner's share has a line under theirs, indented by two spaces and in the page's
      order, as in "Mortgage R-4 to Banco Sul, on 1/4 of the property". Its part is in lowest terms, and
      a part of 1 reads "on the whole property". Charges don't affect the owners' denominator.
    - Every share is over the least denominator that they have in common, however large, and the
      numerators add up to it, as in the last line, "Total: 12/12, 60 ha". A sole owner has 1/1. The
      page itself shows fractions in lowest terms.
    - Hectares are written as on the page, with ≈ where they're rounded, so they may not add up to the
      total's. A record with no area has none.
17. Dots, hatching and the dashes of a claim on paper keep about five pixels clear of every name and
    fraction in the picture. So a stretch that's hardly larger than its label shows few marks or none,
    until it's zoomed.
18. A swipe on the ribbons that scrolls the page leaves the cursor, the zoom and any trace as they were.
    So one finger moves nothing until it has gone 20 pixels, more across than up or down, or is lifted
    without having scrolled.
19. A label shows its whole fraction or none, and no edge of the picture cuts it. Names are measured in
    the device's own font. Where there's little room, a label has just a first name, and then no
    fraction, and then it's left out.

Where the brief was silent, these were decided.

- A record has one title, which is taken on trust, and no deed before it.
- Deeds are taken by date, and those of one day from the top down. The day comes before the month.
- A deed has one giver. People who sell together get a line each, and each line is judged alone.
- Names are the same person if they differ only in capitals, accents, invisible marks or how wide the
  spaces are. Two people with one name have to be told apart, as by "Filho".
- A record has one area, and every share in hectares is of that. Of two Property or Place lines, the
  later counts.
- A record with a line that can't be read isn't drawn, since a skipped deed would cause false breaks.
  That goes for two deeds, charges or releases on one line, whichever separators they have, and for a
  cell that runs over several. A line that begins with `#` and no digit is a remark, but it can't hold
  a deed that could be read.
- Outside a remark, cells that run on count as a deed if they have two of these three: a date in
  figures, even one such as `1/1/50`; a known kind in the next cell; and a share, after two more cells
  or any further on. That has a limit either way. A deed with only one of them, such as
  `R-3; 1/1/1950; escritura; Ana; Eva`, is taken for part of the note. A note with two, such as
  `Escritura, 12/03/1940, livro 2, fls 3, Recife, 15 ha`, is refused until it's reworded.
- When part of a merged holding is traced, it's put down to each source in proportion.
- A holder is shown as written, and isn't among the people that the editor counts. A name that's in a
  deed is spelled as it is there, even if a charge has it first.
- The years beside the count of deeds are the deeds' own. The table calls a charge "In force" or
  "Released" as it is at the record's end, wherever the cursor is.
- Each deed has some width of its own, so the years aren't evenly spaced.
- Edit, New deed and Remove begin from a record's latest save, in whichever tab that was made. If two
  tabs change it at the same time, both versions are kept, and the page says so.

## What's proved, and what's only tested

The proofs are about what's worked out from a record, and hold for every record. Reading the pasted
text is only tested, and so is putting the answers into words and pictures. So a line that's misread or
missed can still give wrong owners. The proofs take Stet's big integers, dates and sorts on trust, and
don't promise that the page always reaches an answer.

These are proved.

- The holdings total exactly one whole after every deed, and nobody's is negative.
- Every deed is taken once, in order of date, and those of one day in the order that they were read.
  A day's holdings follow just the deeds up to that day.
- A deed is applied exactly when it conveys something and its giver holds that much. The giver then
  loses just that, each receiver gains just their portion, and nobody else's share changes. A break
  changes nothing.
- A deed is flagged exactly when rule 3 says. It names every break that it depends on, and no other.
- The list of owners has everyone who holds something, once each, from the largest share down. Each
  has their exact share, and is marked as contested exactly when rule 3 says.
- The list of breaks has those that don't come of an earlier one, each with just the deeds that
  depend on it. It's empty only if every deed was applied.
- A trace lists exactly the deeds of rule 4, from the latest back. It concludes "with no break" just
  when none of them is a break.
- A share that's contested, or that depends on a flagged deed, is never traced "with no break", and
  every break that contests a share is in its trace.
- After a break, its giver's holding, or their next if they held nothing, is contested until it's all
  gone, and its trace lists that break.
- A trace has a sentence about an awaited share exactly when its owner awaits one by rule 3, and finds
  just the breaks that it's awaited from.
- All of that goes by the deeds alone, so no charge or release changes it.
- Every charge and release is taken once, in order of date, and a day's charges follow just the lines
  up to that day.
- A charge first lies on every share in full, or on its giver alone, for the lesser of what it's for
  and what they hold. It keeps that size, and stays in force until a release with its reference.
- An applied deed moves the same proportion of each charge as of its giver's holding, by the
  receivers' portions. Nothing else moves one.
- The listed owners' parts of a charge total exactly what it first lay on, and none exceeds its
  owner's share.
- Each owner in the list, and each trace, has just the charges on that share, in the order taken and
  each with its exact part.
- The list of charges that a deed passes on has just those on its giver's share, each with the exact
  part that goes. A break's is empty.
- The owners to be copied are everyone who holds something, once each, and are marked as contested
  exactly when rule 3 says. Each numerator, over the common denominator, is exactly that owner's share,
  and the numerators add up to it. Each comes with just the charges on that share. Writing them out is
  only tested.

One thing is proved about saving. A save puts the new text in the list of your records, and replaces
nothing there but the very text that you began to edit. That the browser then stores the list isn't
proved. If its storage is full or blocked, the page says so, and the change is gone after a reload. If
two tabs save within a few milliseconds, one save could be lost.

One is proved about the clipboard. Unless the browser has taken the text, the only message that copying
can show is an error. That rests on Stet's experimental model of a page.

The claims take rule 3 from rules/dependence.stet, and rule 4 from the top of rules/sources.stet.
Those definitions never run, and call none of the code that they judge. No proof can show that they
say what the rules above do, so tests also have answers that were worked out by hand.

That a deed's receivers are different people who each get something is checked each time that a record
is read.

These are only tested.

- Reading the text, including turning portions into weights and telling who is who. Generated deeds
  are written in many forms, and have to be read as they were meant. Run together or put behind a
  `#`, they have to be read or refused, and never left out. That's tried with charges and releases
  too, and with a separator of its own for each. One with a slip in its date or kind has to be refused
  when it's run into another, within the limit above.
- The refusals and cautions of rules 8 to 12, finding the charge that a release names, and that the
  deeds are read the same without the charges. Releases are tried on generated records, with headings,
  remarks and empty lines among the charges.
- The order of a charge or a release among the other lines of its day, which decides whether a sale
  of that day passes the charge on.
- A charge's warning: when it has one, how short it says the charge is, and which moment's breaks it
  names.
- That fractions are in lowest terms, and how they're written, rounded and added up for display.
- That the copied denominator is the least, which is compared with a plain model. So are the copied
  shares and charges. The owners' order and hectares, and that copying changes nothing, are tested by
  examples.
- That a flag names each break once and in order, and the order of owners whose shares are equal.
- The claims on paper, that charges leave them alone, and what rule 7 says would still be short.
- How much of a share came by each deed, which is compared with a model that runs forward.
- Adding a new deed to a record. On generated histories, one for an owner's stated share has to be
  sound unless that's contested, and to change nothing before it.
- Which day and which owner the page asks about, the rest of its wording, and all that it shows and
  draws. Page tests read back its figures, its flags and the ribbons' thicknesses. They check that
  a mask keeps the marks from each label, but how clear that leaves it was only measured by hand.
- That no label is cut, which is tried in one font, at several widths and zooms.
- That scrolling changes nothing, which is tried with Chromium's emulated touch and on no real phone.
- The rest of saving: which text a tab begins from, removing and undoing, and asking before the
  editor's text is lost.

Generated histories also compare the chain and the charges with plain lists of fractions, and check
that the first deed which mending a break would change is flagged, or is a break itself.

Without a graphics card, a record of 100 deeds opened in under a second. One of 300 zoomed jerkily,
and one of 1,000 took eight seconds to open and was too dense to read. Thirty charges added
little to the one of 300, and a hundred that were never released doubled the time for 1,000.

## The code

| In site/src | |
|-|-|
| rules/ | Fractions, holdings, the chain, flags, sources and charges, with their claims |
| reading/ | From pasted text to deeds |
| history, tracing | The owners, breaks and traces that the page lists, with their claims |
| recital | The owners over one denominator, with its claims, and the text that's copied |
| drafting, clues, wording | What else the page says about a record |
| drawing/ | The picture's geometry, as plain functions |
| keeping | What a save may do to the kept records, with its claims |
| desk, stage, shelf | The state: what's open, how it's zoomed, and what's saved |
| views/ | The markup and its styles |

An *event* is the title or a deed. A *stop* is an event, a charge or a release. The rules for shares go
by events, and the cursor, the picture and the table go by stops, so each has both numbers.

It uses Stet's look, data_table, gestures, code_view's field, uploads' button, icons, dialog, menus,
tabs, toasts and tooltips. These parts were left:

- zoomable scales a whole picture, but here only time stretches and the labels keep their size.
- tree_view would repeat deeds, since the branches of a trace join again.
- panes isn't needed for two columns that stack on a phone.
- combobox would add little to a select of a few owners, and receivers are mostly new names.
- shortcuts is for keys across a page, and these belong to the ruler or the picture.
