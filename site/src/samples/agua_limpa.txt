Property: Fazenda Água Limpa
Place: Uberaba, Minas Gerais
Area: 360 ha

record; date; kind; from; to; share; note
T-1; 09/05/1924; title; ; Sebastião Queiroz (2/3), Amélia Fontes; 1; Pasture for zebu cattle
R-2; 16/02/1931; mortgage; ; Banco do Triângulo; ; The whole farm, for a loan to buy bulls
Av-3; 30/06/1942; release; ; ; R-2; Paid off
R-4; 12/10/1951; inheritance; Sebastião Queiroz; Odete Queiroz (1/2), Nelson Queiroz, Iracema Queiroz; all
R-5; 04/03/1960; usufruct; Odete Queiroz; Odete Queiroz; all; The widow keeps the use of her land for life
R-6; 04/03/1960; gift; Odete Queiroz; Nelson Queiroz, Iracema Queiroz; all
R-7; 21/08/1971; inheritance; Amélia Fontes; Célia Fontes, Mauro Fontes; all
Av-8; 15/01/1979; release; ; ; R-5; On the widow's death
R-9; 27/09/1988; mortgage; Nelson Queiroz; Banco do Cerrado, S.A.; 90 ha; A loan to plant soybeans
R-10; 08/04/1996; sale; Mauro Fontes; Nelson Queiroz; 30 ha
R-11; 19/07/2005; inheritance; Nelson Queiroz; Sônia Queiroz (1/2), Tiago Queiroz, Vera Queiroz; all; The loan was never paid
R-12; 02/12/2013; attachment; Tiago Queiroz; Fazenda Nacional; all; For unpaid taxes
R-13; 23/05/2019; sale; Tiago Queiroz; Célia Fontes; 1/2 of share
