{"now":2400,"floor":{"waiting":[{"id":182,"design":{"style":"plain","yarn":"indigo"},"step":"heel","stitches":0,"ready_since":2286},{"id":174,"design":{"style":"plain","yarn":"mustard"},"step":"foot","stitches":0,"ready_since":2297},{"id":171,"design":{"style":"plain","yarn":"madder"},"step":"foot","stitches":0,"ready_since":2297},{"id":183,"design":{"style":"plain","yarn":"indigo"},"step":"heel","stitches":0,"ready_since":2297},{"id":204,"design":{"style":"plain","yarn":"mustard"},"step":"cuff","stitches":0,"ready_since":2298},{"id":205,"design":{"style":"plain","yarn":"mustard"},"step":"cuff","stitches":0,"ready_since":2298},{"id":192,"design":{"style":"fancy","yarn":"indigo"},"step":"leg","stitches":0,"ready_since":2301},{"id":173,"design":{"style":"plain","yarn":"indigo"},"step":"foot","stitches":0,"ready_since":2301},{"id":164,"design":{"style":"plain","yarn":"mustard"},"step":"toe","stitches":0,"ready_since":2307},{"id":193,"design":{"style":"fancy","yarn":"indigo"},"step":"leg","stitches":0,"ready_since":2307},{"id":166,"design":{"style":"plain","yarn":"moss"},"step":"toe","stitches":0,"ready_since":2311},{"id":195,"design":{"style":"plain","yarn":"mustard"},"step":"leg","stitches":0,"ready_since":2316},{"id":175,"design":{"style":"plain","yarn":"mustard"},"step":"foot","stitches":0,"ready_since":2317},{"id":194,"design":{"style":"plain","yarn":"mustard"},"step":"leg","stitches":0,"ready_since":2317},{"id":167,"design":{"style":"plain","yarn":"moss"},"step":"toe","stitches":0,"ready_since":2321},{"id":206,"design":{"style":"plain","yarn":"moss"},"step":"cuff","stitches":0,"ready_since":2327},{"id":207,"design":{"style":"plain","yarn":"moss"},"step":"cuff","stitches":0,"ready_since":2327},{"id":179,"design":{"style":"plain","yarn":"heather"},"step":"foot","stitches":0,"ready_since":2337},{"id":196,"design":{"style":"plain","yarn":"moss"},"step":"leg","stitches":0,"ready_since":2337},{"id":168,"design":{"style":"fancy","yarn":"heather"},"step":"toe","stitches":0,"ready_since":2341},{"id":197,"design":{"style":"plain","yarn":"moss"},"step":"leg","stitches":0,"ready_since":2343},{"id":186,"design":{"style":"plain","yarn":"moss"},"step":"heel","stitches":0,"ready_since":2348},{"id":187,"design":{"style":"plain","yarn":"moss"},"step":"heel","stitches":0,"ready_since":2351},{"id":178,"design":{"style":"plain","yarn":"heather"},"step":"foot","stitches":0,"ready_since":2357},{"id":198,"design":{"style":"plain","yarn":"heather"},"step":"leg","stitches":0,"ready_since":2357},{"id":169,"design":{"style":"fancy","yarn":"heather"},"step":"toe","stitches":0,"ready_since":2361},{"id":199,"design":{"style":"plain","yarn":"heather"},"step":"leg","stitches":0,"ready_since":2367},{"id":185,"design":{"style":"fancy","yarn":"mustard"},"step":"heel","stitches":0,"ready_since":2370},{"id":170,"design":{"style":"plain","yarn":"madder"},"step":"toe","stitches":0,"ready_since":2371},{"id":184,"design":{"style":"fancy","yarn":"mustard"},"step":"heel","stitches":0,"ready_since":2372},{"id":188,"design":{"style":"plain","yarn":"heather"},"step":"heel","stitches":0,"ready_since":2379},{"id":176,"design":{"style":"fancy","yarn":"moss"},"step":"foot","stitches":0,"ready_since":2381},{"id":208,"design":{"style":"fancy","yarn":"heather"},"step":"cuff","stitches":0,"ready_since":2387},{"id":209,"design":{"style":"fancy","yarn":"heather"},"step":"cuff","stitches":0,"ready_since":2387},{"id":189,"design":{"style":"plain","yarn":"heather"},"step":"heel","stitches":0,"ready_since":2388},{"id":200,"design":{"style":"fancy","yarn":"madder"},"step":"leg","stitches":0,"ready_since":2390},{"id":177,"design":{"style":"fancy","yarn":"moss"},"step":"foot","stitches":0,"ready_since":2398},{"id":172,"design":{"style":"plain","yarn":"indigo"},"step":"toe","stitches":0,"ready_since":2400},{"id":180,"design":{"style":"plain","yarn":"madder"},"step":"heel","stitches":2850,"ready_since":2268}],"in_hand":[[{"knitter":3},{"id":165,"design":{"style":"plain","yarn":"mustard"},"step":"toe","stitches":726,"ready_since":2282}],[{"knitter":2},{"id":162,"design":{"style":"plain","yarn":"indigo"},"step":"toe","stitches":1625,"ready_since":2272}],[{"knitter":4},{"id":201,"design":{"style":"fancy","yarn":"madder"},"step":"cuff","stitches":1392,"ready_since":2273}],[{"knitter":6},{"id":190,"design":{"style":"plain","yarn":"madder"},"step":"leg","stitches":3702,"ready_since":2256}],[{"knitter":5},{"id":181,"design":{"style":"plain","yarn":"madder"},"step":"heel","stitches":240,"ready_since":2273}],[{"knitter":7},{"id":191,"design":{"style":"plain","yarn":"madder"},"step":"leg","stitches":3870,"ready_since":2262}],[{"knitter":0},{"id":202,"design":{"style":"plain","yarn":"indigo"},"step":"cuff","stitches":0,"ready_since":2283}],[{"knitter":1},{"id":203,"design":{"style":"plain","yarn":"indigo"},"step":"cuff","stitches":0,"ready_since":2283}]],"odd_socks":[{"id":163,"design":{"style":"plain","yarn":"indigo"},"step":"toe","stitches":1800,"ready_since":2266}],"socks_begun":210,"pairs_made":81,"socks_unraveled":0},"crew":{"knitters":[{"person":{"chair":0,"generation":1},"skills":[{"level":3000,"last_used":2400,"lesson_ticks":0},{"level":3000,"last_used":2400,"lesson_ticks":0},{"level":0,"last_used":0,"lesson_ticks":0},{"level":3000,"last_used":2400,"lesson_ticks":0},{"level":3000,"last_used":2400,"lesson_ticks":0}],"duty":"free"},{"person":{"chair":1,"generation":0},"skills":[{"level":6716,"last_used":2390,"lesson_ticks":0},{"level":8817,"last_used":2351,"lesson_ticks":0},{"level":0,"last_used":0,"lesson_ticks":0},{"level":5680,"last_used":2400,"lesson_ticks":0},{"level":0,"last_used":0,"lesson_ticks":0}],"duty":"free"},{"person":{"chair":2,"generation":0},"skills":[{"level":5884,"last_used":2246,"lesson_ticks":0},{"level":5911,"last_used":2372,"lesson_ticks":0},{"level":8094,"last_used":2297,"lesson_ticks":0},{"level":4074,"last_used":2258,"lesson_ticks":0},{"level":7553,"last_used":2400,"lesson_ticks":0}],"duty":"free"},{"person":{"chair":3,"generation":0},"skills":[{"level":7384,"last_used":2316,"lesson_ticks":0},{"level":8019,"last_used":2379,"lesson_ticks":0},{"level":0,"last_used":0,"lesson_ticks":0},{"level":4724,"last_used":2218,"lesson_ticks":0},{"level":7171,"last_used":2400,"lesson_ticks":0}],"duty":"free"},{"person":{"chair":4,"generation":0},"skills":[{"level":6637,"last_used":2400,"lesson_ticks":0},{"level":8139,"last_used":2388,"lesson_ticks":0},{"level":0,"last_used":0,"lesson_ticks":0},{"level":5240,"last_used":2266,"lesson_ticks":0},{"level":0,"last_used":0,"lesson_ticks":0}],"duty":"free"},{"person":{"chair":5,"generation":0},"skills":[{"level":4496,"last_used":2367,"lesson_ticks":0},{"level":6065,"last_used":2239,"lesson_ticks":0},{"level":7063,"last_used":2400,"lesson_ticks":0},{"level":3705,"last_used":1995,"lesson_ticks":0},{"level":5464,"last_used":2319,"lesson_ticks":0}],"duty":"free"},{"person":{"chair":6,"generation":1},"skills":[{"level":2897,"last_used":2119,"lesson_ticks":0},{"level":4404,"last_used":2400,"lesson_ticks":0},{"level":0,"last_used":0,"lesson_ticks":0},{"level":2536,"last_used":2341,"lesson_ticks":0},{"level":4628,"last_used":2360,"lesson_ticks":0}],"duty":"free"},{"person":{"chair":7,"generation":0},"skills":[{"level":5628,"last_used":2307,"lesson_ticks":0},{"level":7979,"last_used":2400,"lesson_ticks":0},{"level":0,"last_used":0,"lesson_ticks":0},{"level":4828,"last_used":2190,"lesson_ticks":0},{"level":0,"last_used":0,"lesson_ticks":0}],"duty":"free"}]},"machines":{"marks":[0,0,0,0,0]},"market":{"plain_glut":734,"fancy_glut":304},"books":[{"year":1880,"plain_pairs":7,"fancy_pairs":5,"takings":521,"expenses":[48,384,0,0],"hand_ticks":[644,1249,593,260,454],"plain_price":36,"fancy_price":53},{"year":1881,"plain_pairs":12,"fancy_pairs":1,"takings":470,"expenses":[52,384,0,0],"hand_ticks":[523,1199,723,305,450],"plain_price":34,"fancy_price":54},{"year":1882,"plain_pairs":10,"fancy_pairs":4,"takings":551,"expenses":[56,384,0,0],"hand_ticks":[609,1253,630,267,441],"plain_price":34,"fancy_price":51},{"year":1883,"plain_pairs":11,"fancy_pairs":4,"takings":576,"expenses":[60,384,0,0],"hand_ticks":[595,1120,680,320,485],"plain_price":34,"fancy_price":50},{"year":1884,"plain_pairs":10,"fancy_pairs":3,"takings":492,"expenses":[52,384,0,0],"hand_ticks":[565,1258,625,278,474],"plain_price":34,"fancy_price":51},{"year":1885,"plain_pairs":10,"fancy_pairs":4,"takings":541,"expenses":[56,384,0,0],"hand_ticks":[616,1138,625,314,507],"plain_price":34,"fancy_price":50},{"year":1886,"plain_pairs":0,"fancy_pairs":0,"takings":0,"expenses":[0,0,0,0],"hand_ticks":[0,0,0,0,0],"plain_price":0,"fancy_price":0}],"mix":1,"latest_sales":[{"number":77,"design":{"style":"fancy","yarn":"indigo"},"price":50},{"number":78,"design":{"style":"plain","yarn":"mustard"},"price":33},{"number":79,"design":{"style":"plain","yarn":"moss"},"price":33},{"number":80,"design":{"style":"plain","yarn":"heather"},"price":34},{"number":81,"design":{"style":"fancy","yarn":"madder"},"price":50}],"chronicle":[{"tick":1600,"news":{"retired":{"chair":6,"generation":0}}},{"tick":2400,"news":{"retired":{"chair":0,"generation":0}}}]}
