# Reviews

## 9 Jan 2027, at f70c874

I drove the built page in Chromium.

- 200 generated records with breaks, charges and shared days were read back at each of their 1,461
  lines, against a separate model written from README.md. Owners, flags, claims on paper, charges,
  traces and the copied owners all agreed.
- By hand, I tried about 100 odd shares, areas, names and lines; files in Windows-1252, in UTF-16,
  with a byte order mark and with CR endings; typed dates; the table's search; New deed; two tabs
  editing one record; Remove and Undo; full and blocked storage; a refused copy; 300 deeds with
  charges; and widths from 360 to 1440 pixels.

### Bugs, worst first

**1. A deed is left out without warning when it shares a line with one that has another separator.**
Press Paste deeds and Start from the example, go to the end of the text, and paste this spreadsheet
row, with a tab for each →. The example doesn't end in a line break, so the row joins R-3's line.

    R-4→01/03/1990→sale→Eva Prado→Caio Reis→1/8

- *Right:* the line is refused, as it is when both deeds use semicolons. README.md says that a record
  with two deeds on one line isn't drawn.
- *Seen:* "Read 3 deeds, naming 4 people.", and the chain is called "Unbroken". R-3 is lost, so its
  buyer Davi Lima isn't an owner, and the copied owners give Rui Prado 4/8 where he holds 2/8.

The second deed can be the one that's lost. This gives Ana 7/8 and Rui 1/8, and Eva nothing:

    T-1→1/1/1930→title→→Ana
    R-2→1/1/1940→sale→Ana→Rui→1/8→PaidR-3; 1/1/1950; sale; Ana; Eva; 1/4

So is a mortgage in R-3's place. So too, after a note and with no change of separator, is a deed that
would be refused on a line of its own, as for the date `1/1/50` or the kind `escritura`.

**2. Adding a heading changes which mortgage is released.** The page calls these two mortgages "Line 2"
and "Line 3", and accepts that name in a release. Bia's is released, and Ana's is in force.

    T-1; 1/1/1930; title; ; Ana, Bia
    ; 1/1/1940; mortgage; Ana; Banco A; all
    ; 1/1/1941; mortgage; Bia; Banco B; all
    ; 1/1/1950; release; ; ; Line 3

Now put `Property: X` above the first line.

- *Right:* Ana's mortgage is still in force, or else the release is refused. Naming the farm changes
  no charge and no release.
- *Seen:* with no warning, Ana's 1/2 is listed as free of any charge, and Bia's carries the mortgage
  that was released.

**3. A ribbon's label is cut so that it shows another fraction.** Draw this at 1440 by 860 pixels.

    T-1; 1/1/1930; title; ; ANA PRADO
    R-2; 1/1/1980; sale; ANA PRADO; JOÃO GOMES MORAES; 1/24

- *Right:* the label has all of 1/24, or no fraction, since SPEC.md asks for exact shares.
- *Seen:* "JOÃO GOMES MORAES 1/2", cut at the picture's right edge. The list of owners is right.
  Engenho Velho do Una in capitals likewise has "COOPERATIVA DO UNA 5/1" for 5/18, at 768, 1280 and
  1440 pixels. Names of the usual case weren't cut in any of the four farms.

**4. A sound CSV line is refused for what's in its quoted note.**

    T-1,1/1/1930,title,,Ana
    R-2,1/1/1940,sale,Ana,Rui,1/4,"Livro 2; 12/03/1940; fls 3"

- *Right:* Ana has 3/4 and Rui 1/4. README.md says that CSV works, and rule 8 doesn't refuse this.
- *Seen:* "Line 2: This line needs more cells", though it has all seven, and nothing can be drawn.

### For the owner to decide

These follow README.md, or it's silent on them. I saw each, and each could hurt a clerk.

- Between commas, a sole owner's sale of `1, 5 ha` conveys the whole farm, with no caution (rule 8).
- A sale that's typed twice counts twice, with no caution, if its references are `R-2` and `R-02`, or
  if it has none and its dates are `1/1/1940` and `01/01/1940` (rule 8).
- Under the column names `comprador; vendedor`, a sale runs from the buyer to the seller (rule 8).
- "Rui Prado, Jr." and "Eva Prado, Filha" each give half to an owner named "Jr." or "Filha", with no
  caution (rule 9).
- Portions without round brackets, as in `Rui 2/3, Eva 1/3`, become part of the names, and the two
  share equally, with no caution. A sale to `-` makes an owner named "-".
- The copied owners of a farm that's mortgaged in full say nothing of the mortgage (rule 16).
- Remove doesn't ask first, and its Undo is gone after eight seconds.
