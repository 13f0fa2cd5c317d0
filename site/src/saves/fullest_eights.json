{"rival":"fox","level":{"one_table":8},"seed":434,"moves":[{"capture":[0,[1,3]]},{"crack":[4,2]},{"crack":[5,2]},{"crack":[6,2]},{"crack":[7,2]},{"crack":[2,2]},{"crack":[9,2]},{"crack":[11,2]},{"crack":[15,2]},{"crack":[13,2]},{"lay":2},{"crack":[26,2]},{"crack":[28,2]},{"crack":[30,2]},{"lay":0},{"crack":[33,3]},{"crack":[35,2]},{"crack":[37,2]},{"capture":[2,[0,16,17,8,34]]},{"lay":0},{"crack":[40,4]},{"crack":[41,2]},{"crack":[42,2]},{"lay":0},{"crack":[47,6]},{"crack":[48,2]}]}
