bench {"work":{"moves":[[{"style":"over","line":{"column":0,"row":0,"toward":"up"}}]]},"color":"jade","name":"Ray"}
care [[0,{"wetness":10,"fullness":30,"dried_at":0,"fed_at":1803891600000}],[1,{"wetness":25,"fullness":25,"dried_at":0,"fed_at":1803891600000}],[6,{"wetness":0,"fullness":40,"dried_at":1803891600000,"fed_at":1803891600000}],[7,{"wetness":0,"fullness":40,"dried_at":1803891600000,"fed_at":1803891600000}],[2,{"wetness":5.132075471698114,"fullness":74.88,"dried_at":0,"fed_at":1803891600602}]]
colony {"album":{"creatures":[{"name":"Moss","face":"moss","back":"moss","parents":[],"genes":[{"fold":{"style":"over","line":{"column":0,"row":0,"toward":"up"}},"origin":"own"},{"fold":{"style":"flap","line":{"column":0,"row":-1,"toward":"down"}},"origin":"own"},{"fold":{"style":"flap","line":{"column":0,"row":0,"toward":"down"}},"origin":"own"},{"fold":{"style":"behind","line":{"column":-3,"row":0,"toward":"down_right"}},"origin":"own"},{"fold":{"style":"behind","line":{"column":3,"row":0,"toward":"down_left"}},"origin":"own"},{"fold":{"style":"behind","line":{"column":-5,"row":2,"toward":"right"}},"origin":"own"},{"fold":{"style":"behind","line":{"column":5,"row":2,"toward":"left"}},"origin":"own"},{"fold":{"style":"flap","line":{"column":0,"row":3,"toward":"up"}},"origin":"own"}]},{"name":"Pinch","face":"poppy","back":"poppy","parents":[],"genes":[{"fold":{"style":"over","line":{"column":0,"row":-1,"toward":"down"}},"origin":"own"},{"fold":{"style":"over","line":{"column":0,"row":1,"toward":"up"}},"origin":"own"},{"fold":{"style":"flap","line":{"column":0,"row":-1,"toward":"down"}},"origin":"own"},{"fold":{"style":"flap","line":{"column":-3,"row":2,"toward":"up_right"}},"origin":"own"},{"fold":{"style":"flap","line":{"column":3,"row":2,"toward":"up_left"}},"origin":"own"},{"fold":{"style":"behind","line":{"column":0,"row":-3,"toward":"down"}},"origin":"own"}]},{"name":"Skiff","face":"cornflower","back":"cornflower","parents":[],"genes":[{"fold":{"style":"behind","line":{"column":0,"row":0,"toward":"down"}},"origin":"own"},{"fold":{"style":"flap","line":{"column":0,"row":2,"toward":"up"}},"origin":"own"},{"fold":{"style":"behind","line":{"column":0,"row":0,"toward":"down"}},"origin":"own"},{"fold":{"style":"behind","line":{"column":-5,"row":-1,"toward":"down_right"}},"origin":"own"},{"fold":{"style":"behind","line":{"column":5,"row":-1,"toward":"down_left"}},"origin":"own"},{"fold":{"style":"flap","line":{"column":-5,"row":1,"toward":"up"}},"origin":"own"},{"fold":{"style":"flap","line":{"column":5,"row":1,"toward":"up"}},"origin":"own"},{"fold":{"style":"behind","line":{"column":0,"row":-5,"toward":"down"}},"origin":"own"}]},{"name":"Bun","face":"honey","back":"honey","parents":[],"genes":[{"fold":{"style":"behind","line":{"column":0,"row":1,"toward":"up"}},"origin":"own"},{"fold":{"style":"flap","line":{"column":0,"row":-1,"toward":"down"}},"origin":"own"},{"fold":{"style":"flap","line":{"column":0,"row":0,"toward":"down"}},"origin":"own"},{"fold":{"style":"flap","line":{"column":-4,"row":-1,"toward":"down_right"}},"origin":"own"},{"fold":{"style":"flap","line":{"column":4,"row":-1,"toward":"down_left"}},"origin":"own"},{"fold":{"style":"over","line":{"column":-5,"row":2,"toward":"down_right"}},"origin":"own"},{"fold":{"style":"over","line":{"column":5,"row":2,"toward":"down_left"}},"origin":"own"},{"fold":{"style":"flap","line":{"column":0,"row":5,"toward":"up"}},"origin":"own"}]},{"name":"Stilts","face":"violet","back":"violet","parents":[],"genes":[{"fold":{"style":"over","line":{"column":0,"row":0,"toward":"down"}},"origin":"own"},{"fold":{"style":"behind","line":{"column":0,"row":1,"toward":"up"}},"origin":"own"},{"fold":{"style":"flap","line":{"column":0,"row":0,"toward":"up"}},"origin":"own"},{"fold":{"style":"flap","line":{"column":0,"row":-2,"toward":"down"}},"origin":"own"},{"fold":{"style":"over","line":{"column":-2,"row":-3,"toward":"down_right"}},"origin":"own"},{"fold":{"style":"over","line":{"column":2,"row":-3,"toward":"down_left"}},"origin":"own"},{"fold":{"style":"behind","line":{"column":0,"row":-4,"toward":"down"}},"origin":"own"}]},{"name":"Pip","face":"tangerine","back":"violet","parents":[1,4],"genes":[{"fold":{"style":"over","line":{"column":0,"row":-1,"toward":"down"}},"origin":{"inherited":[1,1]}},{"fold":{"style":"over","line":{"column":0,"row":1,"toward":"up"}},"origin":{"inherited":[1,1]}},{"fold":{"style":"flap","line":{"column":0,"row":-1,"toward":"down"}},"origin":{"inherited":[1,1]}},{"fold":{"style":"over","line":{"column":-2,"row":-3,"toward":"down_right"}},"origin":{"inherited":[4,4]}},{"fold":{"style":"over","line":{"column":2,"row":-3,"toward":"down_left"}},"origin":{"inherited":[4,4]}},{"fold":{"style":"behind","line":{"column":0,"row":-4,"toward":"down"}},"origin":{"inherited":[4,4]}},{"fold":{"style":"flap","line":{"column":0,"row":3,"toward":"up"}},"origin":"own"}]},{"name":"Wren","face":"poppy","back":"moss","parents":[1,0],"genes":[{"fold":{"style":"over","line":{"column":0,"row":-1,"toward":"down"}},"origin":{"inherited":[1,1]}},{"fold":{"style":"over","line":{"column":0,"row":1,"toward":"up"}},"origin":{"inherited":[1,1]}},{"fold":{"style":"flap","line":{"column":0,"row":-1,"toward":"down"}},"origin":{"inherited":[1,1]}},{"fold":{"style":"flap","line":{"column":-4,"row":2,"toward":"up_right"}},"origin":"own"},{"fold":{"style":"flap","line":{"column":4,"row":2,"toward":"up_left"}},"origin":"own"},{"fold":{"style":"behind","line":{"column":-5,"row":2,"toward":"right"}},"origin":{"inherited":[0,0]}},{"fold":{"style":"behind","line":{"column":5,"row":2,"toward":"left"}},"origin":{"inherited":[0,0]}},{"fold":{"style":"flap","line":{"column":0,"row":3,"toward":"up"}},"origin":{"inherited":[0,0]}}]},{"name":"Pinch","face":"blossom","back":"blossom","parents":[],"genes":[{"fold":{"style":"over","line":{"column":0,"row":0,"toward":"up"}},"origin":"own"}]}]},"residents":[0,2,3,4,5,6,7],"winners":[["firstborn",6]],"gone":[1]}
conditions [[0,{"wetness":10,"fullness":29.96,"dried_at":0,"fed_at":1803891600000}],[1,{"wetness":25,"fullness":25,"dried_at":0,"fed_at":1803891600000}],[2,{"wetness":5,"fullness":74.88,"dried_at":0,"fed_at":1803891600602}],[3,{"wetness":80,"fullness":74.96,"dried_at":0,"fed_at":0}],[4,{"wetness":0,"fullness":79.96,"dried_at":0,"fed_at":0}],[5,{"wetness":15,"fullness":74.96,"dried_at":0,"fed_at":0}],[6,{"wetness":0.06862745098039216,"fullness":59.64000000000001,"dried_at":1803891600000,"fed_at":1803891600000}],[7,{"wetness":0.03954802259887006,"fullness":39.96,"dried_at":1803891600000,"fed_at":1803891600000}]]
craft-size "large"
