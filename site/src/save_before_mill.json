{"now":2900,"floor":{"waiting":[{"id":221,"design":{"style":"plain","yarn":"indigo","is_hand_knitted":false},"step":"heel","stitches":0,"ready_since":2748},{"id":222,"design":{"style":"plain","yarn":"indigo","is_hand_knitted":false},"step":"heel","stitches":0,"ready_since":2770},{"id":225,"design":{"style":"plain","yarn":"indigo","is_hand_knitted":false},"step":"heel","stitches":0,"ready_since":2803},{"id":223,"design":{"style":"plain","yarn":"indigo","is_hand_knitted":false},"step":"heel","stitches":0,"ready_since":2804},{"id":202,"design":{"style":"plain","yarn":"indigo","is_hand_knitted":false},"step":"toe","stitches":0,"ready_since":2813},{"id":224,"design":{"style":"plain","yarn":"indigo","is_hand_knitted":false},"step":"heel","stitches":0,"ready_since":2816},{"id":227,"design":{"style":"plain","yarn":"indigo","is_hand_knitted":false},"step":"heel","stitches":0,"ready_since":2821},{"id":201,"design":{"style":"plain","yarn":"indigo","is_hand_knitted":false},"step":"toe","stitches":0,"ready_since":2823},{"id":213,"design":{"style":"plain","yarn":"indigo","is_hand_knitted":false},"step":"foot","stitches":0,"ready_since":2825},{"id":226,"design":{"style":"plain","yarn":"indigo","is_hand_knitted":false},"step":"heel","stitches":0,"ready_since":2825},{"id":240,"design":{"style":"plain","yarn":"indigo","is_hand_knitted":false},"step":"cuff","stitches":0,"ready_since":2825},{"id":241,"design":{"style":"plain","yarn":"indigo","is_hand_knitted":false},"step":"cuff","stitches":0,"ready_since":2825},{"id":205,"design":{"style":"plain","yarn":"indigo","is_hand_knitted":false},"step":"toe","stitches":0,"ready_since":2831},{"id":204,"design":{"style":"plain","yarn":"indigo","is_hand_knitted":false},"step":"toe","stitches":0,"ready_since":2833},{"id":235,"design":{"style":"plain","yarn":"indigo","is_hand_knitted":false},"step":"leg","stitches":0,"ready_since":2835},{"id":212,"design":{"style":"plain","yarn":"indigo","is_hand_knitted":false},"step":"foot","stitches":0,"ready_since":2837},{"id":234,"design":{"style":"plain","yarn":"indigo","is_hand_knitted":false},"step":"leg","stitches":0,"ready_since":2839},{"id":214,"design":{"style":"plain","yarn":"indigo","is_hand_knitted":false},"step":"foot","stitches":0,"ready_since":2846},{"id":242,"design":{"style":"plain","yarn":"indigo","is_hand_knitted":false},"step":"cuff","stitches":0,"ready_since":2846},{"id":243,"design":{"style":"plain","yarn":"indigo","is_hand_knitted":false},"step":"cuff","stitches":0,"ready_since":2846},{"id":236,"design":{"style":"plain","yarn":"indigo","is_hand_knitted":false},"step":"leg","stitches":0,"ready_since":2852},{"id":237,"design":{"style":"plain","yarn":"indigo","is_hand_knitted":false},"step":"leg","stitches":0,"ready_since":2854},{"id":215,"design":{"style":"plain","yarn":"indigo","is_hand_knitted":false},"step":"foot","stitches":0,"ready_since":2860},{"id":206,"design":{"style":"plain","yarn":"indigo","is_hand_knitted":false},"step":"toe","stitches":0,"ready_since":2862},{"id":229,"design":{"style":"plain","yarn":"indigo","is_hand_knitted":false},"step":"heel","stitches":0,"ready_since":2862},{"id":207,"design":{"style":"plain","yarn":"indigo","is_hand_knitted":false},"step":"toe","stitches":0,"ready_since":2864},{"id":244,"design":{"style":"plain","yarn":"indigo","is_hand_knitted":false},"step":"cuff","stitches":0,"ready_since":2866},{"id":245,"design":{"style":"plain","yarn":"indigo","is_hand_knitted":false},"step":"cuff","stitches":0,"ready_since":2866},{"id":216,"design":{"style":"plain","yarn":"indigo","is_hand_knitted":false},"step":"foot","stitches":0,"ready_since":2867},{"id":228,"design":{"style":"plain","yarn":"indigo","is_hand_knitted":false},"step":"heel","stitches":0,"ready_since":2870},{"id":239,"design":{"style":"plain","yarn":"indigo","is_hand_knitted":false},"step":"leg","stitches":0,"ready_since":2881},{"id":217,"design":{"style":"plain","yarn":"indigo","is_hand_knitted":false},"step":"foot","stitches":0,"ready_since":2883},{"id":238,"design":{"style":"plain","yarn":"indigo","is_hand_knitted":false},"step":"leg","stitches":0,"ready_since":2883},{"id":246,"design":{"style":"plain","yarn":"indigo","is_hand_knitted":false},"step":"cuff","stitches":0,"ready_since":2886},{"id":247,"design":{"style":"plain","yarn":"indigo","is_hand_knitted":false},"step":"cuff","stitches":0,"ready_since":2886},{"id":219,"design":{"style":"plain","yarn":"indigo","is_hand_knitted":false},"step":"foot","stitches":0,"ready_since":2888},{"id":208,"design":{"style":"plain","yarn":"indigo","is_hand_knitted":false},"step":"toe","stitches":0,"ready_since":2891},{"id":231,"design":{"style":"plain","yarn":"indigo","is_hand_knitted":false},"step":"heel","stitches":0,"ready_since":2892},{"id":230,"design":{"style":"plain","yarn":"indigo","is_hand_knitted":false},"step":"heel","stitches":0,"ready_since":2893},{"id":209,"design":{"style":"plain","yarn":"indigo","is_hand_knitted":false},"step":"toe","stitches":0,"ready_since":2900}],"in_hand":[[{"knitter":4},{"id":233,"design":{"style":"plain","yarn":"indigo","is_hand_knitted":false},"step":"leg","stitches":1224,"ready_since":2793}],[{"knitter":6},{"id":203,"design":{"style":"plain","yarn":"indigo","is_hand_knitted":false},"step":"toe","stitches":1781,"ready_since":2787}],[{"knitter":3},{"id":232,"design":{"style":"plain","yarn":"indigo","is_hand_knitted":false},"step":"leg","stitches":2080,"ready_since":2790}],[{"knitter":2},{"id":220,"design":{"style":"plain","yarn":"indigo","is_hand_knitted":false},"step":"heel","stitches":1740,"ready_since":2743}],[{"knitter":1},{"id":211,"design":{"style":"plain","yarn":"indigo","is_hand_knitted":false},"step":"foot","stitches":856,"ready_since":2804}],[{"knitter":5},{"id":218,"design":{"style":"plain","yarn":"indigo","is_hand_knitted":false},"step":"heel","stitches":2316,"ready_since":2728}],[{"knitter":7},{"id":210,"design":{"style":"plain","yarn":"indigo","is_hand_knitted":false},"step":"foot","stitches":744,"ready_since":2814}],[{"knitter":0},{"id":200,"design":{"style":"plain","yarn":"indigo","is_hand_knitted":false},"step":"toe","stitches":0,"ready_since":2795}]],"odd_socks":[],"socks_begun":248,"pairs_made":100,"socks_unraveled":0},"crew":{"knitters":[{"person":{"chair":0,"generation":1},"skills":[{"level":3805,"last_used":2752,"lesson_ticks":0},{"level":2912,"last_used":2804,"lesson_ticks":0},{"level":0,"last_used":0,"lesson_ticks":0},{"level":2749,"last_used":2900,"lesson_ticks":0},{"level":4300,"last_used":2886,"lesson_ticks":0}],"duty":"free"},{"person":{"chair":1,"generation":0},"skills":[{"level":6820,"last_used":2854,"lesson_ticks":0},{"level":9339,"last_used":2892,"lesson_ticks":0},{"level":0,"last_used":0,"lesson_ticks":0},{"level":5776,"last_used":2900,"lesson_ticks":0},{"level":0,"last_used":0,"lesson_ticks":0}],"duty":"free"},{"person":{"chair":2,"generation":0},"skills":[{"level":4660,"last_used":2355,"lesson_ticks":0},{"level":4498,"last_used":2590,"lesson_ticks":0},{"level":9519,"last_used":2900,"lesson_ticks":0},{"level":2856,"last_used":2141,"lesson_ticks":0},{"level":4588,"last_used":2461,"lesson_ticks":0}],"duty":"free"},{"person":{"chair":3,"generation":0},"skills":[{"level":6556,"last_used":2793,"lesson_ticks":0},{"level":8051,"last_used":2900,"lesson_ticks":0},{"level":0,"last_used":0,"lesson_ticks":0},{"level":4749,"last_used":2773,"lesson_ticks":0},{"level":8197,"last_used":2884,"lesson_ticks":0}],"duty":"free"},{"person":{"chair":4,"generation":0},"skills":[{"level":6709,"last_used":2881,"lesson_ticks":0},{"level":8683,"last_used":2900,"lesson_ticks":0},{"level":0,"last_used":0,"lesson_ticks":0},{"level":5652,"last_used":2891,"lesson_ticks":0},{"level":0,"last_used":0,"lesson_ticks":0}],"duty":"free"},{"person":{"chair":5,"generation":0},"skills":[{"level":2930,"last_used":2318,"lesson_ticks":0},{"level":4315,"last_used":2584,"lesson_ticks":0},{"level":8704,"last_used":2900,"lesson_ticks":0},{"level":1948,"last_used":2249,"lesson_ticks":0},{"level":4194,"last_used":2405,"lesson_ticks":0}],"duty":"free"},{"person":{"chair":6,"generation":1},"skills":[{"level":3722,"last_used":2883,"lesson_ticks":0},{"level":4544,"last_used":2644,"lesson_ticks":0},{"level":0,"last_used":0,"lesson_ticks":0},{"level":3042,"last_used":2795,"lesson_ticks":0},{"level":5552,"last_used":2900,"lesson_ticks":0}],"duty":"free"},{"person":{"chair":7,"generation":0},"skills":[{"level":6349,"last_used":2790,"lesson_ticks":0},{"level":8167,"last_used":2893,"lesson_ticks":0},{"level":0,"last_used":0,"lesson_ticks":0},{"level":5708,"last_used":2900,"lesson_ticks":0},{"level":0,"last_used":0,"lesson_ticks":0}],"duty":"free"}]},"machines":{"marks":[0,0,0,0,0]},"market":{"plain_glut":116,"fancy_glut":50},"books":[{"year":1880,"plain_pairs":6,"fancy_pairs":5,"takings":486,"expenses":[44,384,0,0],"forfeits":0,"hand_ticks":[640,1234,642,267,417],"plain_price":36,"fancy_price":53},{"year":1881,"plain_pairs":13,"fancy_pairs":2,"takings":557,"expenses":[60,384,0,0],"forfeits":0,"hand_ticks":[518,1173,701,312,496],"plain_price":34,"fancy_price":53},{"year":1882,"plain_pairs":11,"fancy_pairs":3,"takings":531,"expenses":[56,384,0,0],"forfeits":0,"hand_ticks":[626,1222,645,262,445],"plain_price":34,"fancy_price":52},{"year":1883,"plain_pairs":9,"fancy_pairs":4,"takings":513,"expenses":[52,384,0,0],"forfeits":0,"hand_ticks":[570,1125,752,317,436],"plain_price":34,"fancy_price":50},{"year":1884,"plain_pairs":10,"fancy_pairs":3,"takings":498,"expenses":[52,384,0,0],"forfeits":0,"hand_ticks":[636,1207,604,289,464],"plain_price":35,"fancy_price":51},{"year":1885,"plain_pairs":13,"fancy_pairs":3,"takings":640,"expenses":[64,384,0,0],"forfeits":0,"hand_ticks":[672,949,674,333,572],"plain_price":35,"fancy_price":52},{"year":1886,"plain_pairs":14,"fancy_pairs":0,"takings":560,"expenses":[56,384,0,0],"forfeits":0,"hand_ticks":[665,1122,651,288,474],"plain_price":37,"fancy_price":56},{"year":1887,"plain_pairs":4,"fancy_pairs":0,"takings":160,"expenses":[16,96,0,0],"forfeits":0,"hand_ticks":[128,215,200,99,158],"plain_price":0,"fancy_price":0}],"mix":1,"order_book":{"orders":[{"customer":"school","delivered":26,"forfeited":0}]},"latest_sales":[{"number":96,"design":{"style":"plain","yarn":"indigo","is_hand_knitted":false},"price":40,"customer":"school"},{"number":97,"design":{"style":"plain","yarn":"indigo","is_hand_knitted":false},"price":40,"customer":"school"},{"number":98,"design":{"style":"plain","yarn":"indigo","is_hand_knitted":false},"price":40,"customer":"school"},{"number":99,"design":{"style":"plain","yarn":"indigo","is_hand_knitted":false},"price":40,"customer":"school"},{"number":100,"design":{"style":"plain","yarn":"indigo","is_hand_knitted":false},"price":40,"customer":"school"}],"chronicle":[{"tick":1600,"news":{"retired":{"chair":6,"generation":0}}},{"tick":1600,"news":{"accepted":"school"}},{"tick":2400,"news":{"retired":{"chair":0,"generation":0}}},{"tick":2800,"news":"new_era"}]}
