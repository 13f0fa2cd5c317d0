{"rival":"fox","level":"jumbo","seed":1807,"moves":[{"crack":[0,2]},{"crack":[7,2]},{"crack":[1,2]},{"crack":[2,3]},{"crack":[4,2]},{"crack":[15,3]},{"crack":[5,2]},{"capture":[1,[6,8,12,19]]},{"capture":[3,[9,11]]},{"capture":[0,[10,14,13,3]]},{"lay":1},{"crack":[23,2]},{"crack":[25,2]},{"crack":[27,2]},{"crack":[29,2]},{"lay":1},{"crack":[32,2]},{"crack":[34,2]},{"crack":[36,2]},{"lay":2},{"crack":[39,3]},{"crack":[41,3]},{"capture":[1,[18,16,17]]},{"lay":0},{"crack":[44,2]},{"crack":[46,3]}]}
