// Records with charges whose answers were worked out by hand. Each follows helpers.halves.

pub const inherited_mortgage = """
  R-2; 1/1/1940; mortgage; Ana; Banco Sul; all
  R-3; 1/1/1950; inheritance; Ana; Rui (2/3), Eva; all
  R-4; 1/1/1960; sale; Rui; Bia; 1/12
  Av-5; 1/1/1970; release; ; ; R-2
  """

pub const overlapping = """
  R-2; 1/1/1940; hipoteca; Ana; Banco Sul, S.A.; 1/4
  R-3; 1/1/1945; sale; Bia; Ana; 1/4
  R-4; 1/1/1950; penhora; Ana; Fazenda Nacional; all
  R-5; 1/1/1960; auction; Ana; Rui; 1/4
  """

pub const on_whole_property = "R-2; 1/1/1940; mortgage; ; Banco Sul"

pub const reserved_usufruct = "R-2; 1/1/1950; usufruto; Ana; Ana; tudo"
pub const widows_gift = "R-3; 1/1/1950; doação; Ana; Rui, Eva; tudo"

pub const overcharged = """
  R-2; 1/1/1940; mortgage; Ana; Banco Sul; 3/4
  R-3; 1/1/1950; sale; Bia; Ana; 1/2
  R-4; 1/1/1960; sale; Ana; Banco Sul; 1/2
  """

pub const charged_and_broken = """
  R-2; 1/1/1935; mortgage; Ana; Banco Sul; 1/4
  R-3; 1/1/1940; sale; Ana; Rui; 3/4
  R-4; 1/1/1945; attachment; Rui; Caio; all
  R-5; 1/1/1950; gift; Ana; Eva; 1/2 of share
  """
