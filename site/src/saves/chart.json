{"tallies":[[{"small":2,"large":9},{"right":1,"wrong":0,"streak":1}],[{"small":4,"large":6},{"right":1,"wrong":0,"streak":1}]],"latest":[[{"rival":"fox","level":"small","seed":0},{"number":2,"counted":[{"small":4,"large":6}],"is_hinted":false}]]}
