{"tallies":[[{"small":2,"large":9},{"right":1,"wrong":0,"streak":1}]],"latest":[[{"rival":"fox","level":"small","seed":0},{"number":2,"counted":[],"is_hinted":true}]],"diaries":[[{"rival":"fox","level":"small","seed":0},{"opening":{"number":0,"counted":[],"is_hinted":false},"notes":[[{"deal":{"rival":"fox","level":"small","seed":0},"number":0,"eggs":[2,3,5,6,9,15],"cards":[9,12,18,24]},{"number":0,"counted":[{"small":2,"large":9}],"is_hinted":false}],[{"deal":{"rival":"fox","level":"small","seed":0},"number":2,"eggs":[4,6,6,10,15,15],"cards":[9,12,24,25]},{"number":2,"counted":[],"is_hinted":true}]]}]]}
