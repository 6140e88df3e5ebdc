Checked 2 sheets: the same objects, geometry and styles as before.

Layers:
  LAYER       FROM              HIDDEN ON
  A-WALL      DIVISÓRIAS        -
              PAREDES
  A-WALL-N    PAREDES-NOVAS     -
  A-WALL-N-A  DIVISÓRIAS-NOVAS  Demolição
  A-WALL-D    PAREDES-DEMOLIR   "Planta nova"
  A-DOOR      PORTAS            -
  A-DOOR-D    PORTAS-DEMOLIR    "Planta nova"
  A-ANNO      TEXTOS            -
  A-ANNO-D    TEXTOS            "Planta nova"
  REVISAR     PAREDES           -
  REVISAR-A   RASCUNHO          "Planta nova", Demolição

Conflicting rules:
  PAREDES -> REVISAR: text matches A-WALL (line 8), A-ANNO (line 10)
    16

Unclassified objects:
  RASCUNHO -> REVISAR-A: spline matches no rule
    17

Style overrides:
  DIVISÓRIAS -> A-WALL: weight=0.25 (added)
    11
  PORTAS-DEMOLIR -> A-DOOR-D: color=yellow (added), linetype=dashed (added)
    14 PORTA_2/1 PORTA_2/2 MAÇANETA/1
  PAREDES -> REVISAR: color=white (added), weight=0.50 (added)
    16
  DIVISÓRIAS-NOVAS -> A-WALL-N-A: weight=0.25 (added)
    19

Duplicated symbols:
  SYMBOL  VERSION  INSERTED ON
  PORTA   PORTA    A-DOOR
  PORTA   PORTA_2  A-DOOR-D

Unused symbols, left out: none
