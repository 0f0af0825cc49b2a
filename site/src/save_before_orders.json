{"now":2100,"floor":{"waiting":[{"id":148,"design":{"style":"plain","yarn":"heather"},"step":"foot","stitches":0,"ready_since":1988},{"id":138,"design":{"style":"plain","yarn":"heather"},"step":"toe","stitches":0,"ready_since":1996},{"id":171,"design":{"style":"plain","yarn":"madder"},"step":"leg","stitches":0,"ready_since":1996},{"id":141,"design":{"style":"plain","yarn":"madder"},"step":"toe","stitches":0,"ready_since":1998},{"id":160,"design":{"style":"fancy","yarn":"madder"},"step":"heel","stitches":0,"ready_since":1998},{"id":161,"design":{"style":"fancy","yarn":"madder"},"step":"heel","stitches":0,"ready_since":2003},{"id":142,"design":{"style":"plain","yarn":"indigo"},"step":"toe","stitches":0,"ready_since":2007},{"id":143,"design":{"style":"plain","yarn":"indigo"},"step":"toe","stitches":0,"ready_since":2008},{"id":162,"design":{"style":"plain","yarn":"indigo"},"step":"heel","stitches":0,"ready_since":2011},{"id":163,"design":{"style":"plain","yarn":"indigo"},"step":"heel","stitches":0,"ready_since":2015},{"id":173,"design":{"style":"plain","yarn":"indigo"},"step":"leg","stitches":0,"ready_since":2018},{"id":172,"design":{"style":"plain","yarn":"indigo"},"step":"leg","stitches":0,"ready_since":2024},{"id":180,"design":{"style":"plain","yarn":"madder"},"step":"cuff","stitches":0,"ready_since":2026},{"id":181,"design":{"style":"plain","yarn":"madder"},"step":"cuff","stitches":0,"ready_since":2026},{"id":174,"design":{"style":"plain","yarn":"mustard"},"step":"leg","stitches":0,"ready_since":2029},{"id":175,"design":{"style":"plain","yarn":"mustard"},"step":"leg","stitches":0,"ready_since":2032},{"id":153,"design":{"style":"fancy","yarn":"indigo"},"step":"foot","stitches":0,"ready_since":2036},{"id":164,"design":{"style":"plain","yarn":"mustard"},"step":"heel","stitches":0,"ready_since":2036},{"id":154,"design":{"style":"plain","yarn":"mustard"},"step":"foot","stitches":0,"ready_since":2039},{"id":182,"design":{"style":"plain","yarn":"indigo"},"step":"cuff","stitches":0,"ready_since":2045},{"id":183,"design":{"style":"plain","yarn":"indigo"},"step":"cuff","stitches":0,"ready_since":2045},{"id":144,"design":{"style":"fancy","yarn":"mustard"},"step":"toe","stitches":0,"ready_since":2047},{"id":152,"design":{"style":"fancy","yarn":"indigo"},"step":"foot","stitches":0,"ready_since":2053},{"id":156,"design":{"style":"plain","yarn":"moss"},"step":"foot","stitches":0,"ready_since":2060},{"id":155,"design":{"style":"plain","yarn":"mustard"},"step":"foot","stitches":0,"ready_since":2060},{"id":167,"design":{"style":"plain","yarn":"moss"},"step":"heel","stitches":0,"ready_since":2061},{"id":165,"design":{"style":"plain","yarn":"mustard"},"step":"heel","stitches":0,"ready_since":2061},{"id":166,"design":{"style":"plain","yarn":"moss"},"step":"heel","stitches":0,"ready_since":2063},{"id":145,"design":{"style":"fancy","yarn":"mustard"},"step":"toe","stitches":0,"ready_since":2070},{"id":147,"design":{"style":"plain","yarn":"moss"},"step":"toe","stitches":0,"ready_since":2071},{"id":149,"design":{"style":"plain","yarn":"heather"},"step":"toe","stitches":0,"ready_since":2071},{"id":158,"design":{"style":"plain","yarn":"heather"},"step":"foot","stitches":0,"ready_since":2075},{"id":184,"design":{"style":"fancy","yarn":"mustard"},"step":"cuff","stitches":0,"ready_since":2078},{"id":185,"design":{"style":"fancy","yarn":"mustard"},"step":"cuff","stitches":0,"ready_since":2078},{"id":146,"design":{"style":"plain","yarn":"moss"},"step":"toe","stitches":0,"ready_since":2079},{"id":157,"design":{"style":"plain","yarn":"moss"},"step":"foot","stitches":0,"ready_since":2091},{"id":176,"design":{"style":"fancy","yarn":"moss"},"step":"leg","stitches":0,"ready_since":2092},{"id":177,"design":{"style":"fancy","yarn":"moss"},"step":"leg","stitches":0,"ready_since":2092},{"id":150,"design":{"style":"plain","yarn":"madder"},"step":"toe","stitches":0,"ready_since":2092},{"id":159,"design":{"style":"plain","yarn":"heather"},"step":"foot","stitches":0,"ready_since":2097}],"in_hand":[[{"knitter":6},{"id":140,"design":{"style":"plain","yarn":"madder"},"step":"toe","stitches":720,"ready_since":1985}],[{"knitter":2},{"id":151,"design":{"style":"plain","yarn":"madder"},"step":"foot","stitches":285,"ready_since":1988}],[{"knitter":1},{"id":178,"design":{"style":"plain","yarn":"heather"},"step":"cuff","stitches":880,"ready_since":1982}],[{"knitter":5},{"id":169,"design":{"style":"fancy","yarn":"heather"},"step":"leg","stitches":3909,"ready_since":1941}],[{"knitter":3},{"id":170,"design":{"style":"plain","yarn":"madder"},"step":"leg","stitches":2750,"ready_since":1972}],[{"knitter":0},{"id":139,"design":{"style":"plain","yarn":"heather"},"step":"toe","stitches":1109,"ready_since":1982}],[{"knitter":4},{"id":179,"design":{"style":"plain","yarn":"heather"},"step":"cuff","stitches":864,"ready_since":1982}],[{"knitter":7},{"id":168,"design":{"style":"fancy","yarn":"heather"},"step":"leg","stitches":6538,"ready_since":1937}]],"odd_socks":[],"socks_begun":186,"pairs_made":69,"socks_unraveled":0},"crew":{"knitters":[{"person":{"chair":0,"generation":0},"skills":[{"level":6074,"last_used":2018,"lesson_ticks":0},{"level":5948,"last_used":1803,"lesson_ticks":0},{"level":9779,"last_used":2091,"lesson_ticks":0},{"level":5140,"last_used":2070,"lesson_ticks":0},{"level":7404,"last_used":2100,"lesson_ticks":0}],"duty":"free"},{"person":{"chair":1,"generation":0},"skills":[{"level":6076,"last_used":2100,"lesson_ticks":0},{"level":8905,"last_used":2061,"lesson_ticks":0},{"level":0,"last_used":0,"lesson_ticks":0},{"level":5512,"last_used":2071,"lesson_ticks":0},{"level":0,"last_used":0,"lesson_ticks":0}],"duty":"free"},{"person":{"chair":2,"generation":0},"skills":[{"level":4996,"last_used":1778,"lesson_ticks":0},{"level":4392,"last_used":1952,"lesson_ticks":0},{"level":8923,"last_used":2097,"lesson_ticks":0},{"level":4541,"last_used":2100,"lesson_ticks":0},{"level":5044,"last_used":2026,"lesson_ticks":0}],"duty":"free"},{"person":{"chair":3,"generation":0},"skills":[{"level":6656,"last_used":1651,"lesson_ticks":0},{"level":7553,"last_used":2100,"lesson_ticks":0},{"level":0,"last_used":0,"lesson_ticks":0},{"level":4409,"last_used":1904,"lesson_ticks":0},{"level":7559,"last_used":2078,"lesson_ticks":0}],"duty":"free"},{"person":{"chair":4,"generation":0},"skills":[{"level":5890,"last_used":2100,"lesson_ticks":0},{"level":7951,"last_used":2061,"lesson_ticks":0},{"level":0,"last_used":0,"lesson_ticks":0},{"level":5372,"last_used":2071,"lesson_ticks":0},{"level":0,"last_used":0,"lesson_ticks":0}],"duty":"free"},{"person":{"chair":5,"generation":0},"skills":[{"level":3470,"last_used":1910,"lesson_ticks":0},{"level":4908,"last_used":2100,"lesson_ticks":0},{"level":7709,"last_used":2060,"lesson_ticks":0},{"level":3070,"last_used":1883,"lesson_ticks":0},{"level":4588,"last_used":2007,"lesson_ticks":0}],"duty":"free"},{"person":{"chair":6,"generation":1},"skills":[{"level":3230,"last_used":2024,"lesson_ticks":0},{"level":3730,"last_used":1947,"lesson_ticks":0},{"level":0,"last_used":0,"lesson_ticks":0},{"level":3260,"last_used":2092,"lesson_ticks":0},{"level":4090,"last_used":2100,"lesson_ticks":0}],"duty":"free"},{"person":{"chair":7,"generation":0},"skills":[{"level":5544,"last_used":1937,"lesson_ticks":0},{"level":7439,"last_used":2100,"lesson_ticks":0},{"level":0,"last_used":0,"lesson_ticks":0},{"level":4752,"last_used":2047,"lesson_ticks":0},{"level":0,"last_used":0,"lesson_ticks":0}],"duty":"free"}]},"machines":{"marks":[0,0,0,0,0]},"market":{"plain_glut":690,"fancy_glut":276},"books":[{"year":1880,"plain_pairs":6,"fancy_pairs":5,"takings":486,"expenses":[44,384,0,0],"hand_ticks":[640,1234,642,267,417],"plain_price":36,"fancy_price":53},{"year":1881,"plain_pairs":13,"fancy_pairs":2,"takings":557,"expenses":[60,384,0,0],"hand_ticks":[518,1173,701,312,496],"plain_price":34,"fancy_price":53},{"year":1882,"plain_pairs":11,"fancy_pairs":3,"takings":531,"expenses":[56,384,0,0],"hand_ticks":[626,1222,645,262,445],"plain_price":34,"fancy_price":52},{"year":1883,"plain_pairs":9,"fancy_pairs":4,"takings":513,"expenses":[52,384,0,0],"hand_ticks":[570,1125,752,317,436],"plain_price":34,"fancy_price":50},{"year":1884,"plain_pairs":10,"fancy_pairs":3,"takings":492,"expenses":[52,384,0,0],"hand_ticks":[625,1243,604,271,457],"plain_price":34,"fancy_price":51},{"year":1885,"plain_pairs":2,"fancy_pairs":1,"takings":119,"expenses":[12,96,0,0],"hand_ticks":[142,271,187,85,115],"plain_price":0,"fancy_price":0}],"mix":1,"latest_sales":[{"number":65,"design":{"style":"fancy","yarn":"heather"},"price":51},{"number":66,"design":{"style":"plain","yarn":"madder"},"price":34},{"number":67,"design":{"style":"plain","yarn":"indigo"},"price":34},{"number":68,"design":{"style":"plain","yarn":"mustard"},"price":34},{"number":69,"design":{"style":"fancy","yarn":"moss"},"price":51}],"chronicle":[{"tick":1600,"news":{"retired":{"chair":6,"generation":0}}}]}
