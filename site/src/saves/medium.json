{"rival":"fox","level":"medium","seed":0,"moves":[{"capture":[3,[2,3]]},{"capture":[1,[0,7]]},{"crack":[4,3]},{"capture":[1,[10,6]]},{"crack":[12,2]},{"capture":[3,[13,11]]},{"crack":[8,4]},{"capture":[1,[16,9]]},{"crack":[1,2]},{"capture":[1,[19,14]]},{"crack":[5,2]},{"crack":[23,2]},{"crack":[21,5]},{"capture":[2,[22,24,25,15]]},{"capture":[1,[18,28]]},{"capture":[2,[20,27]]},{"crack":[29,3]},{"capture":[0,[33,30]]},{"crack":[35,3]},{"capture":[2,[37,17]]},{"capture":[2,[36,31]]},{"crack":[32,4]},{"crack":[39,2]},{"capture":[1,[38,41]]},{"lay":0},{"crack":[45,6]},{"capture":[0,[43,26]]},{"capture":[1,[40,46]]}]}
