{"rival":"fox","level":"jumbo","seed":3454,"moves":[{"crack":[0,2]},{"crack":[4,2]},{"crack":[5,2]},{"crack":[11,2]},{"capture":[0,[6,7,3]]},{"capture":[1,[2,8,13]]},{"crack":[14,2]},{"crack":[15,2]},{"capture":[3,[19,1]]},{"capture":[3,[10,9]]},{"crack":[20,3]},{"crack":[21,2]},{"crack":[25,2]},{"capture":[0,[12,16,23]]},{"lay":3},{"crack":[28,2]},{"crack":[30,2]},{"lay":2},{"crack":[33,2]},{"crack":[35,2]},{"crack":[37,3]},{"crack":[39,3]},{"capture":[3,[17,22,38]]},{"capture":[3,[18,24,40,41]]},{"lay":3},{"crack":[42,2]},{"crack":[44,2]},{"capture":[1,[32,46]]},{"lay":3},{"crack":[47,2]},{"crack":[49,2]},{"crack":[51,2]},{"crack":[53,2]},{"lay":2},{"crack":[56,2]},{"crack":[58,2]},{"crack":[60,2]},{"crack":[62,3]},{"lay":0},{"crack":[65,2]},{"crack":[67,3]},{"lay":0},{"crack":[70,2]},{"crack":[72,2]}]}
