{"rival":"fox","level":{"one_table":12},"seed":135,"moves":[{"crack":[1,3]},{"crack":[2,3]},{"crack":[3,2]},{"crack":[11,2]},{"crack":[9,2]},{"crack":[5,2]},{"capture":[3,[14,15,6,7]]},{"capture":[0,[10,12,16,8,4]]},{"crack":[18,3]},{"crack":[20,2]},{"crack":[24,2]},{"crack":[22,2]},{"capture":[3,[17,27,28,23,13]]},{"crack":[29,2]},{"crack":[31,2]},{"capture":[2,[25,30,21,19,26]]},{"crack":[36,2]},{"crack":[34,2]},{"crack":[40,2]},{"capture":[0,[32,39,41,33,38]]},{"crack":[43,3]},{"crack":[46,2]},{"crack":[44,3]},{"crack":[50,2]},{"capture":[3,[35,37,42,45,49]]},{"crack":[53,3]},{"crack":[55,2]},{"capture":[0,[47,48,51,52,54]]},{"crack":[60,3]},{"crack":[62,2]},{"crack":[59,2]},{"capture":[1,[56,57,65,63,64,66]]},{"crack":[69,3]},{"crack":[67,2]},{"crack":[73,2]},{"capture":[1,[72,74,61,58]]},{"crack":[76,3]},{"crack":[78,2]},{"capture":[0,[75,79,80,70,71]]},{"crack":[83,2]},{"crack":[81,2]},{"crack":[87,2]},{"capture":[0,[86,88,84,85,77]]},{"capture":[0,[82,90]]},{"crack":[92,2]},{"capture":[0,[94,93]]},{"crack":[95,2]},{"crack":[96,3]},{"crack":[100,2]},{"capture":[1,[97,101,102,89,91]]},{"crack":[104,2]},{"lay":0}]}
