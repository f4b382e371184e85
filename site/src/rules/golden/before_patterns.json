{"house":{"inks":[{"name":"Navy","color":"#14304f"},{"name":"Red","color":"#c8372d"},{"name":"Gold","color":"#f0b429"},{"name":"Teal","color":"#1d9a94"},{"name":"Sky","color":"#8ec1e8"},{"name":"Plum","color":"#6f3478"},{"name":"Olive","color":"#6f8436"},{"name":"Sand","color":"#ecdfc4"}],"visions":["color","gray","deutan","protan","tritan"],"least_gap":10},"subjects":[[0,{"name":"United States","swatch":0,"is_locked":true}],[1,{"name":"Conservative","swatch":0,"is_locked":true}],[2,{"name":"Coal","swatch":0,"is_locked":false}],[3,{"name":"China","swatch":1,"is_locked":true}],[4,{"name":"Spain","swatch":1,"is_locked":false}],[5,{"name":"Labour","swatch":1,"is_locked":true}],[6,{"name":"Oil and gas","swatch":1,"is_locked":false}],[7,{"name":"Germany","swatch":2,"is_locked":false}],[8,{"name":"Lib Dem","swatch":2,"is_locked":true}],[9,{"name":"Solar","swatch":2,"is_locked":false}],[10,{"name":"Farming","swatch":2,"is_locked":false}],[11,{"name":"Britain","swatch":3,"is_locked":false}],[12,{"name":"Reform","swatch":3,"is_locked":false}],[13,{"name":"Finance","swatch":3,"is_locked":false}],[14,{"name":"France","swatch":4,"is_locked":false}],[15,{"name":"Wind","swatch":4,"is_locked":false}],[16,{"name":"Japan","swatch":5,"is_locked":false}],[17,{"name":"Poland","swatch":5,"is_locked":false}],[18,{"name":"Nuclear","swatch":5,"is_locked":false}],[19,{"name":"Tech","swatch":5,"is_locked":false}],[20,{"name":"India","swatch":6,"is_locked":false}],[21,{"name":"Italy","swatch":6,"is_locked":false}],[22,{"name":"Independents","swatch":6,"is_locked":false}],[23,{"name":"SNP","swatch":7,"is_locked":false}],[24,{"name":"Carmaking","swatch":7,"is_locked":false}]],"charts":[[0,{"title":"Who builds the world’s cars","layout":"bars","subjects":[3,0,16,7,20],"borders":[]}],[1,{"title":"Seats in the Commons","layout":"donut","subjects":[5,8,1,12,23,22],"borders":[]}],[2,{"title":"Where electricity comes from","layout":"area","subjects":[2,6,18,15,9],"borders":[]}],[3,{"title":"Europe’s power grid","layout":"map","subjects":[11,7,17,21,4,14],"borders":[{"first":11,"second":14},{"first":7,"second":14},{"first":14,"second":21},{"first":4,"second":14},{"first":7,"second":17}]}],[4,{"title":"Voting intention","layout":"lines","subjects":[5,1,12,8],"borders":[]}],[5,{"title":"Carbon emissions since 1990","layout":"area","subjects":[0,3,20,16],"borders":[]}],[6,{"title":"Jobs by industry","layout":"bars","subjects":[13,19,24,6,10],"borders":[]}],[7,{"title":"Inflation cools","layout":"lines","subjects":[0,11,7],"borders":[]}],[8,{"title":"The eurozone’s big four","layout":"donut","subjects":[7,21,14,4],"borders":[]}],[9,{"title":"Defense budgets","layout":"bars","subjects":[0,11,17,14],"borders":[]}],[10,{"title":"Who runs the councils","layout":"map","subjects":[5,1,22,8],"borders":[{"first":1,"second":5},{"first":5,"second":8},{"first":1,"second":8},{"first":1,"second":22}]}],[11,{"title":"Investment in energy","layout":"lines","subjects":[6,18,9],"borders":[]}]]}