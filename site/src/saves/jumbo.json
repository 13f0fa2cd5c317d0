{"rival":"fox","level":"jumbo","seed":0,"moves":[{"capture":[2,[0,4]]},{"crack":[1,3]},{"capture":[3,[3,5]]},{"crack":[7,2]},{"capture":[1,[8,10]]},{"capture":[1,[11,6]]},{"crack":[14,2]},{"capture":[3,[12,13]]},{"capture":[1,[16,18,9,2,17]]},{"crack":[21,3]},{"capture":[3,[15,22]]},{"crack":[20,3]},{"capture":[1,[27,28]]},{"crack":[26,3]},{"capture":[2,[24,19]]},{"capture":[3,[29]]},{"crack":[31,2]},{"capture":[2,[25,33]]},{"crack":[35,2]},{"capture":[0,[34,37,38,32,30]]},{"capture":[1,[39,42]]},{"crack":[41,2]},{"capture":[2,[45,44]]},{"crack":[47,2]},{"crack":[40,2]},{"capture":[1,[23,51]]},{"crack":[43,2]},{"capture":[2,[50,52,53,36,46]]}]}
