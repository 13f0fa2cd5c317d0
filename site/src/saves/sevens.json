{"rival":"duck","level":{"one_table":7},"seed":0,"moves":[{"capture":[3,[3,1]]},{"crack":[2,2]},{"capture":[1,[4,7]]},{"crack":[6,2]},{"capture":[1,[12,10]]},{"capture":[1,[0,8,13]]},{"crack":[14,2]},{"lay":3},{"crack":[19,5]},{"capture":[3,[9,21]]},{"lay":0},{"crack":[22,7]},{"capture":[1,[11,17,16,23]]},{"lay":0},{"crack":[26,7]},{"capture":[2,[25,28]]},{"lay":0},{"crack":[29,3]},{"crack":[31,3]},{"capture":[0,[27,33]]},{"lay":0},{"crack":[34,2]},{"crack":[36,5]},{"capture":[3,[30,38]]},{"lay":0},{"capture":[0,[35,39]]}]}
