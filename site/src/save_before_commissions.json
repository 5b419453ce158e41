{"town":{"day":365,"fate":"trading","walkers":[{"person":"mabel","sole":{"make":{"yours":"stitched"},"walked":408000},"memory":{"your_sole":84,"nicks_sole":21,"your_wait":1,"idle_years":0,"is_guessing":false},"paid_you":162,"paid_nick":0},{"person":"angus","sole":{"make":{"yours":"stitched"},"walked":1134000},"memory":{"your_sole":96,"nicks_sole":24,"your_wait":2,"idle_years":0,"is_guessing":false},"paid_you":136,"paid_nick":0},{"person":"pip","sole":{"make":{"nicks":"pasteboard"},"walked":429000},"memory":{"your_sole":52,"nicks_sole":26,"your_wait":1,"idle_years":0,"is_guessing":true},"paid_you":0,"paid_nick":180},{"person":"rosa","sole":{"make":{"nicks":"pasteboard"},"walked":162000},"memory":{"your_sole":56,"nicks_sole":28,"your_wait":1,"idle_years":0,"is_guessing":true},"paid_you":0,"paid_nick":165},{"person":"tobias","sole":{"make":{"yours":"stitched"},"walked":1972000},"memory":{"your_sole":118,"nicks_sole":30,"your_wait":2,"idle_years":0,"is_guessing":false},"paid_you":94,"paid_nick":0},{"person":"nell","sole":{"make":{"yours":"stitched"},"walked":1501500},"memory":{"your_sole":122,"nicks_sole":31,"your_wait":2,"idle_years":0,"is_guessing":false},"paid_you":94,"paid_nick":0},{"person":"omar","sole":{"make":{"yours":"stitched"},"walked":1584000},"memory":{"your_sole":125,"nicks_sole":32,"your_wait":2,"idle_years":0,"is_guessing":false},"paid_you":94,"paid_nick":0},{"person":"silas","sole":{"make":{"nicks":"pasteboard"},"walked":450000},"memory":{"your_sole":67,"nicks_sole":34,"your_wait":1,"idle_years":0,"is_guessing":true},"paid_you":0,"paid_nick":126},{"person":"greta","sole":{"make":{"yours":"stitched"},"walked":1000500},"memory":{"your_sole":138,"nicks_sole":35,"your_wait":2,"idle_years":0,"is_guessing":false},"paid_you":94,"paid_nick":0},{"person":"jonah","sole":{"make":{"yours":"stitched"},"walked":546000},"memory":{"your_sole":143,"nicks_sole":36,"your_wait":2,"idle_years":0,"is_guessing":false},"paid_you":94,"paid_nick":0},{"person":"wanda","sole":{"make":{"yours":"stitched"},"walked":580500},"memory":{"your_sole":149,"nicks_sole":38,"your_wait":2,"idle_years":0,"is_guessing":false},"paid_you":94,"paid_nick":0},{"person":"felix","sole":{"make":{"nicks":"pasteboard"},"walked":182000},"memory":{"your_sole":77,"nicks_sole":39,"your_wait":1,"idle_years":0,"is_guessing":true},"paid_you":0,"paid_nick":114},{"person":"imani","sole":{"make":{"nicks":"pasteboard"},"walked":287500},"memory":{"your_sole":80,"nicks_sole":40,"your_wait":1,"idle_years":0,"is_guessing":true},"paid_you":0,"paid_nick":114},{"person":"hugh","sole":{"make":{"yours":"stitched"},"walked":1728000},"memory":{"your_sole":167,"nicks_sole":42,"your_wait":2,"idle_years":0,"is_guessing":false},"paid_you":68,"paid_nick":15},{"person":"dot","sole":{"make":{"yours":"stitched"},"walked":2000000},"memory":{"your_sole":167,"nicks_sole":42,"your_wait":1,"idle_years":0,"is_guessing":false},"ticket":{"brought":364,"price":42,"stage":{"begun":["stitched",2]}},"paid_you":68,"paid_nick":0},{"person":"lars","sole":{"make":{"yours":"stitched"},"walked":1541000},"memory":{"your_sole":174,"nicks_sole":44,"your_wait":2,"idle_years":0,"is_guessing":false},"paid_you":68,"paid_nick":15},{"person":"bess","sole":{"make":{"nicks":"pasteboard"},"walked":121000},"memory":{"your_sole":91,"nicks_sole":46,"your_wait":1,"idle_years":0,"is_guessing":true},"paid_you":0,"paid_nick":102},{"person":"caleb","sole":{"make":{"yours":"stitched"},"walked":1837000},"memory":{"your_sole":182,"nicks_sole":46,"your_wait":1,"idle_years":0,"is_guessing":false},"paid_you":68,"paid_nick":0},{"person":"yuki","sole":{"make":{"yours":"stitched"},"walked":1396500},"memory":{"your_sole":191,"nicks_sole":48,"your_wait":2,"idle_years":0,"is_guessing":false},"paid_you":68,"paid_nick":0},{"person":"ned","sole":{"make":{"nicks":"pasteboard"},"walked":147000},"memory":{"your_sole":96,"nicks_sole":48,"your_wait":1,"idle_years":0,"is_guessing":true},"paid_you":0,"paid_nick":102},{"person":"fern","sole":{"make":{"yours":"stitched"},"walked":1190000},"memory":{"your_sole":200,"nicks_sole":50,"your_wait":2,"idle_years":0,"is_guessing":false},"paid_you":68,"paid_nick":0},{"person":"bruno","sole":{"make":{"yours":"stitched"},"walked":900000},"memory":{"your_sole":200,"nicks_sole":50,"your_wait":2,"idle_years":0,"is_guessing":false},"paid_you":68,"paid_nick":15},{"person":"lola","sole":{"make":{"nicks":"pasteboard"},"walked":58800},"memory":{"your_sole":103,"nicks_sole":52,"your_wait":1,"idle_years":0,"is_guessing":true},"paid_you":0,"paid_nick":87},{"person":"amos","sole":{"make":{"yours":"stitched"},"walked":700800},"memory":{"your_sole":209,"nicks_sole":53,"your_wait":2,"idle_years":0,"is_guessing":false},"paid_you":68,"paid_nick":15},{"person":"hattie","sole":{"make":{"yours":"stitched"},"walked":883600},"memory":{"your_sole":213,"nicks_sole":54,"your_wait":2,"idle_years":0,"is_guessing":false},"paid_you":68,"paid_nick":0},{"person":"kofi","sole":{"make":{"nicks":"pasteboard"},"walked":55200},"memory":{"your_sole":109,"nicks_sole":55,"your_wait":1,"idle_years":0,"is_guessing":true},"paid_you":0,"paid_nick":90},{"person":"tess","sole":{"make":{"yours":"stitched"},"walked":684000},"memory":{"your_sole":223,"nicks_sole":56,"your_wait":2,"idle_years":0,"is_guessing":false},"paid_you":68,"paid_nick":15},{"person":"ivan","sole":{"make":{"nicks":"pasteboard"},"walked":441000},"memory":{"your_sole":112,"nicks_sole":56,"your_wait":1,"idle_years":0,"is_guessing":true},"paid_you":0,"paid_nick":75},{"person":"molly","sole":{"make":{"nicks":"pasteboard"},"walked":132000},"memory":{"your_sole":114,"nicks_sole":57,"your_wait":1,"idle_years":0,"is_guessing":true},"paid_you":0,"paid_nick":90},{"person":"eli","sole":{"make":{"yours":"stitched"},"walked":756800},"memory":{"your_sole":233,"nicks_sole":59,"your_wait":2,"idle_years":0,"is_guessing":false},"paid_you":68,"paid_nick":0},{"person":"priya","sole":{"make":{"yours":"stitched"},"walked":433500},"memory":{"your_sole":236,"nicks_sole":59,"your_wait":2,"idle_years":0,"is_guessing":false},"paid_you":68,"paid_nick":15},{"person":"walt","sole":{"make":{"yours":"stitched"},"walked":646800},"memory":{"your_sole":239,"nicks_sole":60,"your_wait":2,"idle_years":0,"is_guessing":false},"paid_you":68,"paid_nick":0},{"person":"june","sole":{"make":{"yours":"stitched"},"walked":803600},"memory":{"your_sole":244,"nicks_sole":61,"your_wait":2,"idle_years":0,"is_guessing":false},"paid_you":68,"paid_nick":0},{"person":"marco","sole":{"make":{"nicks":"pasteboard"},"walked":32400},"memory":{"your_sole":124,"nicks_sole":62,"your_wait":1,"idle_years":0,"is_guessing":true},"paid_you":0,"paid_nick":75},{"person":"ada","sole":{"make":{"yours":"stitched"},"walked":696000},"memory":{"your_sole":250,"nicks_sole":63,"your_wait":3,"idle_years":0,"is_guessing":false},"paid_you":68,"paid_nick":0},{"person":"gus","sole":{"make":{"yours":"stitched"},"walked":424000},"memory":{"your_sole":250,"nicks_sole":63,"your_wait":3,"idle_years":0,"is_guessing":false},"paid_you":68,"paid_nick":0},{"person":"opal","sole":{"make":{"yours":"stitched"},"walked":585000},"memory":{"your_sole":257,"nicks_sole":65,"your_wait":2,"idle_years":0,"is_guessing":false},"paid_you":68,"paid_nick":0},{"person":"rafi","sole":{"make":{"nicks":"pasteboard"},"walked":315700},"memory":{"your_sole":130,"nicks_sole":65,"your_wait":1,"idle_years":0,"is_guessing":true},"paid_you":0,"paid_nick":63},{"person":"cora","sole":{"make":{"nicks":"pasteboard"},"walked":494000},"memory":{"your_sole":132,"nicks_sole":66,"your_wait":1,"idle_years":0,"is_guessing":true},"paid_you":0,"paid_nick":63},{"person":"dirk","sole":{"make":{"nicks":"pasteboard"},"walked":165000},"memory":{"your_sole":134,"nicks_sole":67,"your_wait":1,"idle_years":0,"is_guessing":true},"paid_you":0,"paid_nick":78},{"person":"sadie","sole":{"make":{"nicks":"pasteboard"},"walked":392200},"memory":{"your_sole":136,"nicks_sole":68,"your_wait":1,"idle_years":0,"is_guessing":true},"paid_you":0,"paid_nick":63},{"person":"ben","sole":{"make":{"yours":"stitched"},"walked":569400},"memory":{"your_sole":274,"nicks_sole":69,"your_wait":2,"idle_years":0,"is_guessing":false},"paid_you":68,"paid_nick":0},{"person":"zora","sole":{"make":{"yours":"stitched"},"walked":259200},"memory":{"your_sole":278,"nicks_sole":70,"your_wait":2,"idle_years":0,"is_guessing":false},"paid_you":68,"paid_nick":0},{"person":"hank","sole":{"make":{"nicks":"pasteboard"},"walked":440200},"memory":{"your_sole":141,"nicks_sole":71,"your_wait":1,"idle_years":0,"is_guessing":true},"paid_you":0,"paid_nick":66},{"person":"lucy","sole":{"make":{"nicks":"pasteboard"},"walked":168000},"memory":{"your_sole":143,"nicks_sole":72,"your_wait":1,"idle_years":0,"is_guessing":true},"paid_you":0,"paid_nick":63},{"person":"otto","sole":{"make":{"yours":"stitched"},"walked":385000},"memory":{"your_sole":286,"nicks_sole":72,"your_wait":2,"idle_years":0,"is_guessing":false},"paid_you":68,"paid_nick":0},{"person":"mina","sole":{"make":{"yours":"stitched"},"walked":82800},"memory":{"your_sole":290,"nicks_sole":73,"your_wait":2,"idle_years":0,"is_guessing":false},"paid_you":68,"paid_nick":0},{"person":"saul","sole":{"make":{"nicks":"pasteboard"},"walked":278800},"memory":{"your_sole":148,"nicks_sole":74,"your_wait":1,"idle_years":0,"is_guessing":true},"paid_you":0,"paid_nick":63},{"person":"edith","sole":{"make":{"yours":"stitched"},"walked":1983200},"memory":{"your_sole":296,"nicks_sole":75,"your_wait":1,"idle_years":0,"is_guessing":false},"paid_you":26,"paid_nick":0},{"person":"rufus","sole":{"make":{"yours":"stitched"},"walked":158400},"memory":{"your_sole":304,"nicks_sole":76,"your_wait":2,"idle_years":0,"is_guessing":false},"paid_you":68,"paid_nick":0},{"person":"thea","sole":{"make":{"yours":"stitched"},"walked":1872000},"memory":{"your_sole":288,"nicks_sole":77,"your_wait":1,"idle_years":0,"is_guessing":false},"paid_you":26,"paid_nick":0},{"person":"percy","sole":{"make":{"nicks":"pasteboard"},"walked":57600},"memory":{"your_sole":157,"nicks_sole":79,"your_wait":1,"idle_years":0,"is_guessing":true},"paid_you":0,"paid_nick":63},{"person":"ines","sole":{"make":{"yours":"stitched"},"walked":252000},"memory":{"your_sole":318,"nicks_sole":80,"your_wait":2,"idle_years":0,"is_guessing":false},"paid_you":68,"paid_nick":0},{"person":"cyril","sole":{"make":{"yours":"stitched"},"walked":1953000},"memory":{"your_sole":315,"nicks_sole":81,"your_wait":1,"idle_years":0,"is_guessing":false},"paid_you":26,"paid_nick":0},{"person":"vera","sole":{"make":{"nicks":"pasteboard"},"walked":152500},"memory":{"your_sole":164,"nicks_sole":82,"your_wait":1,"idle_years":0,"is_guessing":true},"paid_you":0,"paid_nick":63},{"person":"leo","sole":{"make":{"nicks":"pasteboard"},"walked":348000},"memory":{"your_sole":167,"nicks_sole":84,"your_wait":1,"idle_years":0,"is_guessing":true},"paid_you":0,"paid_nick":51},{"person":"nadia","sole":{"make":{"yours":"stitched"},"walked":35400},"memory":{"your_sole":339,"nicks_sole":85,"your_wait":2,"idle_years":0,"is_guessing":false},"paid_you":68,"paid_nick":0},{"person":"abe","sole":{"make":{"yours":"stitched"},"walked":1740000},"memory":{"your_sole":300,"nicks_sole":87,"your_wait":1,"idle_years":0,"is_guessing":false},"paid_you":26,"paid_nick":0},{"person":"polly","sole":{"make":{"nicks":"pasteboard"},"walked":386400},"memory":{"your_sole":179,"nicks_sole":90,"your_wait":1,"idle_years":0,"is_guessing":true},"paid_you":0,"paid_nick":51},{"person":"horace","sole":{"make":{"nicks":"pasteboard"},"walked":104500},"memory":{"your_sole":182,"nicks_sole":91,"your_wait":1,"idle_years":0,"is_guessing":true},"paid_you":0,"paid_nick":51},{"person":"wren","sole":{"make":{"yours":"stitched"},"walked":1787400},"memory":{"your_sole":331,"nicks_sole":93,"your_wait":1,"idle_years":0,"is_guessing":false},"paid_you":26,"paid_nick":0},{"person":"jin","sole":{"make":{"yours":"stitched"},"walked":1445600},"memory":{"your_sole":278,"nicks_sole":97,"your_wait":1,"idle_years":0,"is_guessing":false},"paid_you":26,"paid_nick":0},{"person":"clara","sole":{"make":{"yours":"stitched"},"walked":1600000},"memory":{"your_sole":320,"nicks_sole":100,"your_wait":1,"idle_years":0,"is_guessing":false},"paid_you":26,"paid_nick":0},{"person":"miles","sole":{"make":{"nicks":"pasteboard"},"walked":303800},"memory":{"your_sole":205,"nicks_sole":103,"your_wait":1,"idle_years":0,"is_guessing":true},"paid_you":0,"paid_nick":36},{"person":"ruth","sole":{"make":{"nicks":"pasteboard"},"walked":489600},"memory":{"your_sole":209,"nicks_sole":105,"your_wait":1,"idle_years":0,"is_guessing":true},"paid_you":0,"paid_nick":39},{"person":"emil","sole":{"make":{"yours":"stitched"},"walked":1651400},"memory":{"your_sole":359,"nicks_sole":109,"your_wait":1,"idle_years":0,"is_guessing":false},"paid_you":26,"paid_nick":0},{"person":"flora","sole":{"make":{"nicks":"pasteboard"},"walked":342000},"memory":{"your_sole":223,"nicks_sole":112,"your_wait":1,"idle_years":0,"is_guessing":true},"paid_you":0,"paid_nick":39},{"person":"desmond","sole":{"make":{"yours":"stitched"},"walked":1544400},"memory":{"your_sole":351,"nicks_sole":114,"your_wait":1,"idle_years":0,"is_guessing":false},"paid_you":26,"paid_nick":0},{"person":"sunita","sole":{"make":{"yours":"stitched"},"walked":1205400},"memory":{"your_sole":287,"nicks_sole":120,"your_wait":1,"idle_years":0,"is_guessing":false},"paid_you":26,"paid_nick":0},{"person":"alf","sole":{"make":{"yours":"stitched"},"walked":1364000},"memory":{"your_sole":341,"nicks_sole":125,"your_wait":1,"idle_years":0,"is_guessing":false},"paid_you":26,"paid_nick":0},{"person":"hilda","sole":{"make":{"nicks":"pasteboard"},"walked":58500},"memory":{"your_sole":257,"nicks_sole":129,"your_wait":1,"idle_years":0,"is_guessing":true},"paid_you":0,"paid_nick":36},{"person":"victor","sole":{"make":{"nicks":"pasteboard"},"walked":250800},"memory":{"your_sole":264,"nicks_sole":132,"your_wait":1,"idle_years":0,"is_guessing":true},"paid_you":0,"paid_nick":39},{"person":"queenie","sole":{"make":{"nicks":"pasteboard"},"walked":417600},"memory":{"your_sole":278,"nicks_sole":139,"your_wait":1,"idle_years":0,"is_guessing":true},"paid_you":0,"paid_nick":24},{"person":"tariq","sole":{"make":{"yours":"stitched"},"walked":1099000},"memory":{"your_sole":314,"nicks_sole":143,"your_wait":1,"idle_years":0,"is_guessing":false},"paid_you":26,"paid_nick":0},{"person":"olive","sole":{"make":{"nicks":"pasteboard"},"walked":270600},"memory":{"your_sole":304,"nicks_sole":152,"your_wait":1,"idle_years":0,"is_guessing":true},"paid_you":0,"paid_nick":24},{"person":"ulric","sole":{"make":{"yours":"stitched"},"walked":923800},"memory":{"your_sole":323,"nicks_sole":162,"your_wait":1,"idle_years":0,"is_guessing":true},"paid_you":26,"paid_nick":0},{"person":"gwen","sole":{"make":{"nicks":"pasteboard"},"walked":87000},"memory":{"your_sole":345,"nicks_sole":173,"your_wait":1,"idle_years":0,"is_guessing":true},"paid_you":0,"paid_nick":24},{"person":"isaac","sole":{"make":{"yours":"stitched"},"walked":739800},"memory":{"your_sole":371,"nicks_sole":186,"your_wait":1,"idle_years":0,"is_guessing":true},"paid_you":26,"paid_nick":0},{"person":"kit","sole":{"make":{"yours":"stitched"},"walked":859200},"memory":{"your_sole":417,"nicks_sole":209,"your_wait":1,"idle_years":0,"is_guessing":true},"paid_you":26,"paid_nick":0},{"person":"agnes","sole":{"make":{"nicks":"pasteboard"},"walked":454000},"memory":{"your_sole":500,"nicks_sole":250,"your_wait":1,"idle_years":0,"is_guessing":true},"paid_you":0,"paid_nick":12}],"shop":{"books":{"cash":703,"past":[{"jobs":494,"fees":0,"leather":0,"tools":0,"rent":60,"repairs":19,"walkouts":11},{"jobs":416,"fees":0,"leather":320,"tools":0,"rent":60,"repairs":16,"walkouts":4},{"jobs":312,"fees":0,"leather":228,"tools":0,"rent":60,"repairs":12,"walkouts":2},{"jobs":52,"fees":0,"leather":18,"tools":0,"rent":60,"repairs":2,"walkouts":0},{"jobs":78,"fees":0,"leather":51,"tools":0,"rent":60,"repairs":3,"walkouts":0},{"jobs":104,"fees":0,"leather":60,"tools":0,"rent":60,"repairs":4,"walkouts":0},{"jobs":126,"fees":0,"leather":42,"tools":0,"rent":60,"repairs":3,"walkouts":0},{"jobs":126,"fees":0,"leather":45,"tools":0,"rent":60,"repairs":3,"walkouts":0},{"jobs":294,"fees":0,"leather":144,"tools":0,"rent":60,"repairs":7,"walkouts":0},{"jobs":378,"fees":0,"leather":160,"tools":0,"rent":60,"repairs":9,"walkouts":0},{"jobs":336,"fees":0,"leather":176,"tools":0,"rent":60,"repairs":8,"walkouts":0},{"jobs":168,"fees":0,"leather":88,"tools":0,"rent":60,"repairs":4,"walkouts":0}],"current":{"jobs":0,"fees":0,"leather":429,"tools":0,"rent":0,"repairs":0,"walkouts":0}},"leather":150,"tools":[]},"orders":{"takes_jobs":true,"job_price":42,"offers_promise":false,"terms":[{"fee":30,"job_grade":"stitched","promise_grade":"stitched"},{"fee":50,"job_grade":"stitched","promise_grade":"stitched"},{"fee":80,"job_grade":"stitched","promise_grade":"stitched"}],"rushes_leather":true},"nicks_price":12,"diary":[{"day":339,"person":"rufus","deed":"brought_in"},{"day":340,"person":"vera","deed":"chose_nick"},{"day":341,"person":"lucy","deed":"chose_nick"},{"day":341,"person":"rufus","deed":{"collected":["stitched",42]}},{"day":342,"person":"imani","deed":"chose_nick"},{"day":343,"person":"pip","deed":"chose_nick"},{"day":343,"person":"dirk","deed":"chose_nick"},{"day":346,"person":"mabel","deed":"brought_in"},{"day":346,"person":"horace","deed":"chose_nick"},{"day":348,"person":"mabel","deed":{"collected":["stitched",42]}},{"day":350,"person":"molly","deed":"chose_nick"},{"day":350,"person":"hilda","deed":"chose_nick"},{"day":351,"person":"felix","deed":"chose_nick"},{"day":351,"person":"ned","deed":"chose_nick"},{"day":351,"person":"mina","deed":"brought_in"},{"day":353,"person":"mina","deed":{"collected":["stitched",42]}},{"day":354,"person":"bess","deed":"chose_nick"},{"day":356,"person":"rosa","deed":"chose_nick"},{"day":356,"person":"percy","deed":"chose_nick"},{"day":357,"person":"nadia","deed":"brought_in"},{"day":359,"person":"lola","deed":"chose_nick"},{"day":359,"person":"kofi","deed":"chose_nick"},{"day":359,"person":"nadia","deed":{"collected":["stitched",42]}},{"day":361,"person":"marco","deed":"chose_nick"},{"day":364,"person":"dot","deed":"brought_in"}]},"medals":["first_pair"]}
