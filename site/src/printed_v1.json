{"name":"Old","greens":[{"name":"","ground":{"corners":[{"x":0,"y":0},{"x":1000,"y":0},{"x":1000,"y":1000},{"x":0,"y":1000}],"is_rounded":false,"heights":[{"spot":{"x":0,"y":0},"height":0},{"spot":{"x":1000,"y":0},"height":0},{"spot":{"x":1000,"y":1000},"height":0},{"spot":{"x":0,"y":1000},"height":0}]},"exit":{"x":500,"y":0},"areas":[],"holes":[{"day":20878,"place":{"spot":{"x":400,"y":400},"paces":{"on":4,"across":4,"edge":"left"},"zone":{"depth":"middle","side":"center"}},"origin":"printed","printed_paces":{"on":4,"across":4,"edge":"left"}}]},{"name":"","ground":{"corners":[{"x":0,"y":0},{"x":1000,"y":0},{"x":1000,"y":1000},{"x":0,"y":1000}],"is_rounded":false,"heights":[{"spot":{"x":0,"y":0},"height":0},{"spot":{"x":1000,"y":0},"height":0},{"spot":{"x":1000,"y":1000},"height":0},{"spot":{"x":0,"y":1000},"height":0}]},"exit":{"x":500,"y":0},"areas":[],"holes":[{"day":20878,"place":{"spot":{"x":200,"y":300},"paces":{"on":3,"across":2,"edge":"left"},"zone":{"depth":"front","side":"left"}},"origin":"by_hand","printed_paces":{"on":6,"across":4,"edge":"left"}}]},{"name":"","ground":{"corners":[{"x":0,"y":0},{"x":1000,"y":0},{"x":1000,"y":1000},{"x":0,"y":1000}],"is_rounded":false,"heights":[{"spot":{"x":0,"y":0},"height":0},{"spot":{"x":1000,"y":0},"height":0},{"spot":{"x":1000,"y":1000},"height":0},{"spot":{"x":0,"y":1000},"height":0}]},"exit":{"x":500,"y":0},"areas":[],"holes":[]}],"policy":{"edge_margin":4,"max_slope":30,"gentle_radius":1,"rest_days":10,"rest_radius":3,"wear_limit":100,"rounds":[70,110,120,110,140,190,170]},"seed":0,"tournaments":[]}
