{"rival":"fox","level":"small","seed":0,"moves":[{"capture":[2,[0,5]]},{"capture":[0,[2,3]]},{"crack":[1,3]},{"capture":[2,[10,6]]},{"capture":[1,[11,7]]},{"capture":[1,[14,13]]},{"crack":[15,2]},{"capture":[2,[17,4]]},{"crack":[16,2]},{"crack":[19,2]},{"crack":[12,2]},{"capture":[1,[24,20]]},{"crack":[21,2]},{"capture":[2,[26,25]]},{"crack":[23,2]},{"capture":[2,[8]]},{"capture":[3,[27,29]]},{"crack":[30,2]},{"crack":[9,2]},{"capture":[0,[34,33]]},{"capture":[3,[22,35]]},{"capture":[0,[28,18]]},{"crack":[36,3]},{"capture":[1,[40,41]]},{"crack":[37,2]},{"capture":[0,[32,44]]},{"crack":[31,2]},{"capture":[1,[46,42]]}]}
