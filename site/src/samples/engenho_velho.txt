Imóvel: Engenho Velho do Una
Local: Barreiros, Pernambuco
Área: 1200 ha

registro; data; ato; de; para; parte; nota
T-1; 02/07/1908; título; ; Amaro Wanderley (2/3), Luiz Cavalcanti; 1; Two partners in a sugar mill
R-2; 15/01/1919; herança; Amaro Wanderley; Olívia Wanderley (1/2), Severino Wanderley, Josefa Wanderley, Inácio Wanderley; tudo
R-3; 27/09/1928; venda; Inácio Wanderley; Usina Central; 1/9
R-4; 04/12/1928; venda; Inácio Wanderley; Manoel Bezerra; 1/9; The same share, sold a second time
R-5; 19/03/1937; doação; Luiz Cavalcanti; Ester Cavalcanti; 1/2 da parte
R-6; 08/08/1945; herança; Olívia Wanderley; Severino Wanderley, Josefa Wanderley; tudo
R-7; 21/05/1953; herança; Luis Cavalcanti; Ester Cavalcanti, Raul Cavalcanti; tudo; The probate court spelled Luiz with an s
R-8; 13/02/1961; herança; Manoel Bezerra; Cícero Bezerra; tudo
R-9; 06/04/1967; venda; Josefa Wanderley; Usina Central; 100 ha
R-10; 18/05/1967; venda; Severino Wanderley; Usina Central; 1/12
R-11; 29/06/1967; venda; Raul Cavalcanti; Usina Central; 1/12
R-12; 11/10/1976; herança; Severino Wanderley; Graça Wanderley, Heitor Wanderley; tudo
R-13; 24/01/1984; herança; Ester Cavalcanti; Beatriz Lins, Caio Lins; tudo
R-14; 30/11/1991; doação; Josefa Wanderley; Graça Wanderley; tudo
R-15; 16/06/1997; arrematação; Usina Central; Cooperativa do Una; 5/18; Auctioned when the mill failed
R-16; 09/09/2003; venda; Heitor Wanderley; Cooperativa do Una; 1/8
R-17; 03/03/2010; venda; Caio Lins; Beatriz Lins; 1/12
