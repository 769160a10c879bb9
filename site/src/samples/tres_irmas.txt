Property: Sítio das Três Irmãs
Place: Ouro Fino, Minas Gerais
Area: 72 ha

record; date; kind; from; to; share; note
T-1; 06/01/1912; title; ; Firmino Leal; 1
R-2; 21/04/1927; inheritance; Firmino Leal; Aurora Leal, Branca Leal, Celeste Leal; all; The three sisters of the farm's name
R-3; 13/09/1941; gift; Branca Leal; Tomé Leal; 1/2 of share; To her godson
R-4; 30/05/1950; inheritance; Aurora Leal; Ivo Rezende, Dalva Rezende, Nilo Rezende, Zilda Rezende; all
R-5; 08/12/1959; inheritance; Celeste Leal; Otávio Brito, Laura Brito; all
R-6; 17/03/1968; inheritance; Branca Leal; Tomé Leal; all
R-7; 25/07/1977; inheritance; Tomé Leal; Cecília Leal (2/3), Rui Leal; all
R-8; 10/02/1989; sale; Zilda Rezende; Cecília Leal; 1/12; Cecília begins to buy out her cousins
R-9; 10/02/1989; sale; Nilo Rezende; Cecília Leal; 1/12
R-10; 02/06/1989; exchange; Dalva Rezende; Cecília Leal; 6 ha; For a house in town
R-11; 19/10/1989; sale; Otávio Brito; Cecília Leal; all
R-12; 14/08/1997; gift; Rui Leal; Cecília Leal; all
R-13; 05/11/2003; auction; Ivo Rezende; Cecília Leal; all
R-14; 22/03/2012; sale; Laura Brito; Cecília Leal; 1/6; The farm has one owner again
