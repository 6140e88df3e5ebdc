Checked 2 sheets: the same objects, geometry and styles as before.

Layers:
  LAYER      FROM             HIDDEN ON
  A-WALL     DIVISÓRIAS       -
             PAREDES
  A-WALL-A   PAREDES-DEMOLIR  "Planta nova"
  A-DOOR     PORTAS           -
  A-DOOR-A   PORTAS-DEMOLIR   "Planta nova"
  A-ANNO     TEXTOS           -
  A-ANNO-A   TEXTOS           "Planta nova"
  REVISAR    PAREDES          -
  REVISAR-A  RASCUNHO         "Planta nova", Demolição

Conflicting rules:
  OBJECT  KIND  FROM     TO       RULES
  16      text  PAREDES  REVISAR  A-WALL (line 7), A-ANNO (line 9)

Unclassified objects:
  OBJECT  KIND    FROM      TO
  17      spline  RASCUNHO  REVISAR-A

Style overrides:
  OBJECT      KIND                FROM             TO        OVERRIDES
  11          line                DIVISÓRIAS       A-WALL    weight=0.25 (added)
  12          line                PAREDES-DEMOLIR  A-WALL-A  color=yellow (added), linetype=dashed (added)
  14          insert of PORTA_2   PORTAS-DEMOLIR   A-DOOR-A  color=yellow (added), linetype=dashed (added)
  16          text                PAREDES          REVISAR   color=white (added), weight=0.50 (added)
  PORTA_2/1   arc                 PORTAS-DEMOLIR   A-DOOR-A  color=yellow (added), linetype=dashed (added)
  PORTA_2/2   insert of MAÇANETA  PORTAS-DEMOLIR   A-DOOR-A  color=yellow (added), linetype=dashed (added)
  MAÇANETA/1  circle              PORTAS-DEMOLIR   A-DOOR-A  color=yellow (added), linetype=dashed (added)

Duplicated symbols:
  SYMBOL  VERSION  INSERTED ON
  PORTA   PORTA    A-DOOR
  PORTA   PORTA_2  A-DOOR-A

Unused symbols, left out: none
