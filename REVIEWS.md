# Reviews

## 9 Jan 2027, at f70c874

I drove the built page in Chromium.

- 200 generated records with breaks, charges and shared days were read back at each of their 1,461
  lines, against a separate model written from README.md. Owners, flags, claims on paper, charges,
  traces and the copied owners all agreed.
- By hand, I tried about 100 odd shares, areas, names and lines; files in Windows-1252, in UTF-16,
  with a byte order mark and with CR endings; typed dates; the table's search; New deed; two tabs
  editing one record; Remove and Undo; full and blocked storage; a refused copy; 300 deeds with
  charges; and widths from 360 to 1440 pixels.

### Bugs, worst first

**1. A deed is left out without warning when it shares a line with one that has another separator.**
Press Paste deeds and Start from the example, go to the end of the text, and paste this spreadsheet
row, with a tab for each →. The example doesn't end in a line break, so the row joins R-3's line.

    R-4→01/03/1990→sale→Eva Prado→Caio Reis→1/8

- *Right:* the line is refused, as it is when both deeds use semicolons. README.md says that a record
  with two deeds on one line isn't drawn.
- *Seen:* "Read 3 deeds, naming 4 people.", and the chain is called "Unbroken". R-3 is lost, so its
  buyer Davi Lima isn't an owner, and the copied owners give Rui Prado 4/8 where he holds 2/8.

The second deed can be the one that's lost. This gives Ana 7/8 and Rui 1/8, and Eva nothing:

    T-1→1/1/1930→title→→Ana
    R-2→1/1/1940→sale→Ana→Rui→1/8→PaidR-3; 1/1/1950; sale; Ana; Eva; 1/4

So is a mortgage in R-3's place. So too, after a note and with no change of separator, is a deed that
would be refused on a line of its own, as for the date `1/1/50` or the kind `escritura`.

**2. Adding a heading changes which mortgage is released.** The page calls these two mortgages "Line 2"
and "Line 3", and accepts that name in a release. Bia's is released, and Ana's is in force.

    T-1; 1/1/1930; title; ; Ana, Bia
    ; 1/1/1940; mortgage; Ana; Banco A; all
    ; 1/1/1941; mortgage; Bia; Banco B; all
    ; 1/1/1950; release; ; ; Line 3

Now put `Property: X` above the first line.

- *Right:* Ana's mortgage is still in force, or else the release is refused. Naming the farm changes
  no charge and no release.
- *Seen:* with no warning, Ana's 1/2 is listed as free of any charge, and Bia's carries the mortgage
  that was released.

**3. A ribbon's label is cut so that it shows another fraction.** Draw this at 1440 by 860 pixels.

    T-1; 1/1/1930; title; ; ANA PRADO
    R-2; 1/1/1980; sale; ANA PRADO; JOÃO GOMES MORAES; 1/24

- *Right:* the label has all of 1/24, or no fraction, since SPEC.md asks for exact shares.
- *Seen:* "JOÃO GOMES MORAES 1/2", cut at the picture's right edge. The list of owners is right.
  Engenho Velho do Una in capitals likewise has "COOPERATIVA DO UNA 5/1" for 5/18, at 768, 1280 and
  1440 pixels. Names of the usual case weren't cut in any of the four farms.

**4. A sound CSV line is refused for what's in its quoted note.**

    T-1,1/1/1930,title,,Ana
    R-2,1/1/1940,sale,Ana,Rui,1/4,"Livro 2; 12/03/1940; fls 3"

- *Right:* Ana has 3/4 and Rui 1/4. README.md says that CSV works, and rule 8 doesn't refuse this.
- *Seen:* "Line 2: This line needs more cells", though it has all seven, and nothing can be drawn.

### For the owner to decide

These follow README.md, or it's silent on them. I saw each, and each could hurt a clerk.

- Between commas, a sole owner's sale of `1, 5 ha` conveys the whole farm, with no caution (rule 8).
- A sale that's typed twice counts twice, with no caution, if its references are `R-2` and `R-02`, or
  if it has none and its dates are `1/1/1940` and `01/01/1940` (rule 8).
- Under the column names `comprador; vendedor`, a sale runs from the buyer to the seller (rule 8).
- "Rui Prado, Jr." and "Eva Prado, Filha" each give half to an owner named "Jr." or "Filha", with no
  caution (rule 9).
- Portions without round brackets, as in `Rui 2/3, Eva 1/3`, become part of the names, and the two
  share equally, with no caution. A sale to `-` makes an owner named "-".
- The copied owners of a farm that's mortgaged in full say nothing of the mortgage (rule 16).
- Remove doesn't ask first, and its Undo is gone after eight seconds.

## 9 Jan 2027, a second look, at c7887c3

The code is as it was for the review above, whose bugs are still open. I drove the built page in
Chromium, and kept to what that review left out.

- With emulated touch on a phone, I tapped, dragged, pinched and scrolled. On a desk I tried the editor
  by keyboard alone, short windows, dark mode, sorting and filtering the table, Download, and a long
  list of Histories.
- On 60 generated records, at random zooms, each of 417 clicks on a ribbon traced that ribbon's owner,
  with the share that the list gave. I also clicked the names on the four farms' ribbons.
- 6,000 records with stray quotes, separators and odd spaces went through the editor with no panic. Nor
  was there one for the years 0000 and 9999, or for 16 odd entries in New deed.
- With hectares to four decimals and ten mortgages, 300 deeds opened in about a second.

I found no share that was worked out wrongly from a record that was read rightly.

### Bugs, worst first

**5. On a phone, scrolling down to the owners changes the day that they're listed for.** Open the page
at 390 by 800 pixels, with touch. Fazenda Santa Eulália is at 18 Jun 2021, and its owners are below the
screen. Put a finger on the ribbons, 120 pixels from the left, and swipe straight up to scroll. Then
press Copy the owners.

- *Right:* the page scrolls and the cursor stays, so the copy is that of TICKET.md's case 7, beginning
  with Marta Siqueira's 211/576. The finger never moved along the years.
- *Seen:* the page scrolls, and the cursor jumps to the year under the finger. The copy is "owners at
  the end of 28 Jun 1962", with Clara Prado 8/24, Antônio Prado 5/24 and three more, none of whom is an
  owner in 2021. Only the date shows that anything has changed. It happened at every speed that I
  tried, and the picture takes up nearly half of that first screen.

**6. A click on an owner's name in the picture can trace someone else.** At 390 pixels wide, open
Sítio das Três Irmãs, and click the middle of the label "Firmino Leal 1".

- *Right:* Firmino Leal's whole property is traced. README.md says that clicking an owner or a ribbon
  traces that share.
- *Seen:* the cursor goes to 21 Apr 1927, and the trace is of "Branca Leal’s 1/3".

At 1440 by 860, it's the end of a name that does it. In Fazenda Água Limpa, the "on" of "Nelson 5/12"
traces "Sônia Queiroz’s 5/24". In Engenho Velho do Una, the end of "Amaro" traces Severino Wanderley,
and the end of "Inácio" traces Usina Central.

**7. In the editor, Tab neither types a tab nor leaves the text.** Paste these rows, with a tab for
each →. Then, at the end of the second, press Tab and type `1/2`.

    T-1→1/1/1930→title→→Ana
    R-2→1/1/1940→inheritance→Ana→Rui

- *Right:* either Tab begins the share's cell, since README.md says that tabs work, and Ana and Rui
  have 1/2 each; or it goes on to the buttons, and the text is unchanged.
- *Seen:* it types two spaces. The record is read with no caution, and its sole owner is "Rui 1/2".

Shift+Tab doesn't leave the text either, and Escape asks "Throw away these changes?". The only way that
I found to Draw the ribbons by keyboard is Escape, Keep editing, and then Tab.

**8. A CSV heading keeps its quotes if its value has a cell of its own.** This is how a spreadsheet
saves `Area:` in one cell and `121,5 ha` in the next.

    Area:,"121,5 ha",,,,
    T-1,1/1/1930,title,,Ana,

- *Right:* Ana has 121.5 ha. README.md says that CSV works, and the same two cells are read between
  tabs, or if both are in quotes.
- *Seen:* "Line 1: “"121,5 ha"” isn't an area.", and nothing can be drawn. With
  `Property:,"Sítio Bom, gleba 2",,,,` the quotes become part of the name, and are copied with the owners.

### For the owner to decide

These follow README.md, or it's silent on them. I saw each, and each could hurt a clerk.

- After one tab adds a deed to a record, another that has it open goes on showing the older one, and
  doesn't say so. Its Copy the owners names the seller, and its Download lacks the deed.
- Edit replaces the only copy of a record, with no Undo. If another farm's deeds are put in its place
  and drawn, the first farm is gone from Histories, and nothing asks.
- A deed that's added by New deed counts as if it were recorded. The copied owners name its buyer, with
  no word that it's a draft.
- An inheritance with an empty share conveys everything, which neither README.md nor the editor's guide
  says. So with one separator too many, `inheritance; Ana; Rui; ; 1/4` gives Rui all that Ana has.
- On a farm of 5000 ha, a sole owner's sale of `1.000` conveys the whole farm with no caution, though
  `1.000 ha` is refused as unclear.
- `"Agro Vale, Ltda.", Rui` is three receivers, and its quotes keep rule 9's caution from showing.
  `Rui & Eva` and `Rui / Eva` are each one owner, without the caution that `Rui e Eva` gets.
- A year mistyped as 2940 gets no caution. The page opens on that day, and New deed offers it as its date.
- Hectares are rounded to two decimals, though a record can give four. `Area: 48,4321 ha` is copied as
  "≈48.43 ha", and a share of `0,0040 ha` as "≈0 ha" (rule 16).
- With such hectares, a charge's part soon can't be read. It had 60 digits after 60 deeds, and over 600
  after 300, with no percentage or hectares beside it.
