{"rival":"duck","level":{"one_table":12},"seed":4,"moves":[{"crack":[4,2]},{"crack":[3,2]},{"crack":[5,3]},{"capture":[2,[9,0]]},{"crack":[2,2]},{"crack":[13,2]},{"crack":[1,2]},{"crack":[11,2]},{"crack":[17,2]},{"crack":[7,2]},{"capture":[2,[16,20,12,14,8,21]]},{"capture":[0,[6,22,18,19,15]]},{"crack":[24,2]},{"crack":[25,3]},{"capture":[0,[28,23,31,27]]},{"crack":[29,2]},{"crack":[33,3]},{"lay":2},{"crack":[38,3]},{"crack":[40,2]},{"capture":[3,[34,41,10,26]]},{"crack":[42,2]},{"crack":[44,2]},{"capture":[2,[43,45,35,30,32]]},{"crack":[47,2]},{"capture":[2,[46,49,36,50]]},{"crack":[53,2]},{"capture":[2,[48,51]]},{"capture":[3,[37,39,52]]},{"crack":[56,2]},{"crack":[57,2]},{"crack":[63,2]},{"crack":[61,2]},{"crack":[59,2]},{"crack":[69,2]},{"capture":[0,[54,55,60,66,65,71]]},{"lay":0},{"crack":[72,3]},{"crack":[74,4]},{"crack":[75,2]},{"crack":[76,3]},{"capture":[0,[67,62,64,68,70,73]]},{"capture":[0,[77,78,81]]},{"capture":[0,[82,84]]},{"crack":[83,2]},{"capture":[0,[58,85]]}]}
