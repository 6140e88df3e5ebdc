Checked 2 sheets: the same objects, geometry and styles as before.

Layers:
  LAYER      FROM             HIDDEN ON
  A-WALL     DIVISÓRIAS       -
             PAREDES
  A-WALL-A   PAREDES-DEMOLIR  "Planta nova"
  A-DOOR     PORTAS           -
  A-DOOR-A   PORTAS-DEMOLIR   "Planta nova"
  A-ANNO     TEXTOS           -
  A-ANNO-A   TEXTOS           "Planta nova"
  REVISAR    PAREDES          -
  REVISAR-A  RASCUNHO         "Planta nova", Demolição

Conflicting rules:
  PAREDES -> REVISAR: text matches A-WALL (line 7), A-ANNO (line 9)
    16

Unclassified objects:
  RASCUNHO -> REVISAR-A: spline matches no rule
    17

Style overrides:
  DIVISÓRIAS -> A-WALL: weight=0.25 (added)
    11
  PAREDES-DEMOLIR -> A-WALL-A: color=yellow (added), linetype=dashed (added)
    12
  PORTAS-DEMOLIR -> A-DOOR-A: color=yellow (added), linetype=dashed (added)
    14 PORTA_2/1 PORTA_2/2 MAÇANETA/1
  PAREDES -> REVISAR: color=white (added), weight=0.50 (added)
    16

Duplicated symbols:
  SYMBOL  VERSION  INSERTED ON
  PORTA   PORTA    A-DOOR
  PORTA   PORTA_2  A-DOOR-A

Unused symbols, left out: none
