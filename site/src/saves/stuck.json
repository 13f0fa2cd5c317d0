{"rival":"fox","level":"jumbo","seed":1,"moves":[{"crack":[0,2]},{"capture":[0,[6,4]]},{"capture":[1,[7,8]]},{"capture":[3,[9,5]]},{"capture":[3,[1,11]]},{"capture":[0,[10,13]]},{"capture":[0,[14,2]]},{"crack":[18,3]},{"crack":[17,2]},{"capture":[2,[21,20]]},{"crack":[15,2]},{"crack":[3,3]},{"crack":[24,3]},{"crack":[16,3]},{"lay":0},{"crack":[31,2]},{"crack":[33,2]},{"crack":[35,3]},{"capture":[3,[23,32,25,27,28]]}]}
