Property: Fazenda Santa Eulália
Place: Garça, São Paulo
Area: 480 ha

record; date; kind; from; to; share; note
T-1; 14/03/1921; title; ; Joaquim Prado; 1; Forest land, cleared for coffee
R-2; 19/11/1929; sale; Joaquim Prado; Giuseppe Bellini; 1/4; Sold to the foreman after the price of coffee fell
R-3; 02/05/1938; inheritance; Joaquim Prado; Eulália Prado (1/2), Antônio Prado, Benedita Prado, Clara Prado; all; Half to the widow, and the rest to three children
R-4; 07/06/1946; gift; Eulália Prado; Clara Prado; 1/8; A wedding present
R-5; 23/10/1952; inheritance; Eulália Prado; Antônio Prado, Benedita Prado, Clara Prado; all
R-6; 11/02/1958; inheritance; Giuseppe Bellini; Rosa Bellini, Marco Bellini; all
R-7; 17/08/1964; sale; Antônio Prado; Osvaldo Teixeira; 1/4; The deed calls it “his quarter of the farm”
R-8; 04/08/1975; inheritance; Benedita Prado; Lúcia Moraes, Paulo Moraes, Tereza Moraes; all
R-9; 22/09/1975; sale; Paulo Moraes; Kenji Nakamura; all; Sold after July's black frost killed the coffee
R-10; 22/09/1975; sale; Tereza Moraes; Kenji Nakamura; all
R-11; 30/10/1975; sale; Marco Bellini; Kenji Nakamura; 1/8
R-12; 15/12/1975; sale; Rosa Bellini; Clara Prado; 30 ha
R-13; 09/03/1982; inheritance; Osvaldo Teixeira; Nair Teixeira, Wilson Teixeira; all
R-14; 28/07/1987; inheritance; Antônio Prado; Helena Prado, Jorge Prado; all
R-15; 05/04/1993; inheritance; Clara Prado; Marta Siqueira (1/2), Davi Siqueira, Inês Siqueira; all; Her will favored the daughter who ran the farm
R-16; 12/11/1998; sale; Wilson Teixeira; Agro Vale Verde; 1/8
R-17; 20/01/2004; gift; Kenji Nakamura; Yumi Nakamura; 1/2 of share
R-18; 16/09/2008; sale; Jorge Prado; Helena Prado; all
R-19; 08/05/2012; sale; Davi Siqueira; Marta Siqueira; all
R-20; 27/08/2012; inheritance; Rosa Bellini; Pietro Bellini; all
R-21; 03/10/2016; inheritance; Kenji Nakamura; Yumi Nakamura, Hiro Nakamura; all
R-22; 18/06/2021; sale; Lúcia Moraes; Marta Siqueira; all
