{"now":4000,"floor":{"waiting":[{"id":311,"design":{"style":"plain","yarn":"madder","is_hand_knitted":false},"step":"heel","stitches":0,"ready_since":3880},{"id":300,"design":{"style":"plain","yarn":"madder","is_hand_knitted":false},"step":"foot","stitches":0,"ready_since":3902},{"id":297,"design":{"style":"fancy","yarn":"moss","is_hand_knitted":false},"step":"foot","stitches":0,"ready_since":3906},{"id":324,"design":{"style":"plain","yarn":"mustard","is_hand_knitted":false},"step":"leg","stitches":0,"ready_since":3908},{"id":314,"design":{"style":"plain","yarn":"mustard","is_hand_knitted":false},"step":"heel","stitches":0,"ready_since":3909},{"id":312,"design":{"style":"fancy","yarn":"indigo","is_hand_knitted":false},"step":"heel","stitches":0,"ready_since":3912},{"id":325,"design":{"style":"plain","yarn":"mustard","is_hand_knitted":false},"step":"leg","stitches":0,"ready_since":3918},{"id":289,"design":{"style":"fancy","yarn":"heather","is_hand_knitted":false},"step":"toe","stitches":0,"ready_since":3921},{"id":292,"design":{"style":"plain","yarn":"indigo","is_hand_knitted":false},"step":"toe","stitches":0,"ready_since":3921},{"id":315,"design":{"style":"plain","yarn":"mustard","is_hand_knitted":false},"step":"heel","stitches":0,"ready_since":3926},{"id":296,"design":{"style":"fancy","yarn":"moss","is_hand_knitted":false},"step":"foot","stitches":0,"ready_since":3926},{"id":302,"design":{"style":"plain","yarn":"indigo","is_hand_knitted":false},"step":"foot","stitches":0,"ready_since":3927},{"id":326,"design":{"style":"plain","yarn":"moss","is_hand_knitted":false},"step":"leg","stitches":0,"ready_since":3928},{"id":291,"design":{"style":"plain","yarn":"madder","is_hand_knitted":false},"step":"toe","stitches":0,"ready_since":3936},{"id":327,"design":{"style":"plain","yarn":"moss","is_hand_knitted":false},"step":"leg","stitches":0,"ready_since":3938},{"id":316,"design":{"style":"plain","yarn":"moss","is_hand_knitted":false},"step":"heel","stitches":0,"ready_since":3938},{"id":293,"design":{"style":"plain","yarn":"indigo","is_hand_knitted":false},"step":"toe","stitches":0,"ready_since":3946},{"id":303,"design":{"style":"plain","yarn":"indigo","is_hand_knitted":false},"step":"foot","stitches":0,"ready_since":3946},{"id":328,"design":{"style":"fancy","yarn":"heather","is_hand_knitted":false},"step":"leg","stitches":0,"ready_since":3948},{"id":306,"design":{"style":"plain","yarn":"moss","is_hand_knitted":false},"step":"foot","stitches":0,"ready_since":3948},{"id":294,"design":{"style":"plain","yarn":"mustard","is_hand_knitted":false},"step":"toe","stitches":0,"ready_since":3949},{"id":317,"design":{"style":"plain","yarn":"moss","is_hand_knitted":false},"step":"heel","stitches":0,"ready_since":3950},{"id":329,"design":{"style":"fancy","yarn":"heather","is_hand_knitted":false},"step":"leg","stitches":0,"ready_since":3958},{"id":295,"design":{"style":"plain","yarn":"mustard","is_hand_knitted":false},"step":"toe","stitches":0,"ready_since":3959},{"id":313,"design":{"style":"fancy","yarn":"indigo","is_hand_knitted":false},"step":"heel","stitches":0,"ready_since":3965},{"id":318,"design":{"style":"plain","yarn":"heather","is_hand_knitted":false},"step":"heel","stitches":0,"ready_since":3967},{"id":298,"design":{"style":"plain","yarn":"heather","is_hand_knitted":false},"step":"toe","stitches":0,"ready_since":3968},{"id":307,"design":{"style":"plain","yarn":"moss","is_hand_knitted":false},"step":"foot","stitches":0,"ready_since":3969},{"id":304,"design":{"style":"fancy","yarn":"mustard","is_hand_knitted":false},"step":"foot","stitches":0,"ready_since":3970},{"id":319,"design":{"style":"plain","yarn":"heather","is_hand_knitted":false},"step":"heel","stitches":0,"ready_since":3973},{"id":330,"design":{"style":"plain","yarn":"madder","is_hand_knitted":false},"step":"leg","stitches":0,"ready_since":3974},{"id":299,"design":{"style":"plain","yarn":"heather","is_hand_knitted":false},"step":"toe","stitches":0,"ready_since":3977},{"id":301,"design":{"style":"plain","yarn":"madder","is_hand_knitted":false},"step":"toe","stitches":0,"ready_since":3983},{"id":331,"design":{"style":"plain","yarn":"madder","is_hand_knitted":false},"step":"leg","stitches":0,"ready_since":3984},{"id":309,"design":{"style":"plain","yarn":"heather","is_hand_knitted":false},"step":"foot","stitches":0,"ready_since":3990},{"id":308,"design":{"style":"plain","yarn":"heather","is_hand_knitted":false},"step":"foot","stitches":0,"ready_since":3990},{"id":332,"design":{"style":"plain","yarn":"indigo","is_hand_knitted":false},"step":"leg","stitches":0,"ready_since":3994},{"id":334,"design":{"style":"plain","yarn":"mustard","is_hand_knitted":false},"step":"cuff","stitches":0,"ready_since":3999},{"id":335,"design":{"style":"plain","yarn":"mustard","is_hand_knitted":false},"step":"cuff","stitches":0,"ready_since":3999}],"in_hand":[[{"knitter":2},{"id":310,"design":{"style":"plain","yarn":"madder","is_hand_knitted":false},"step":"heel","stitches":1500,"ready_since":3854}],[{"knitter":1},{"id":323,"design":{"style":"plain","yarn":"indigo","is_hand_knitted":false},"step":"leg","stitches":2550,"ready_since":3898}],[{"machine":"cuff"},{"id":333,"design":{"style":"plain","yarn":"indigo","is_hand_knitted":false},"step":"cuff","stitches":1320,"ready_since":3982}],[{"knitter":4},{"id":321,"design":{"style":"fancy","yarn":"madder","is_hand_knitted":false},"step":"leg","stitches":4719,"ready_since":3878}],[{"knitter":3},{"id":287,"design":{"style":"plain","yarn":"moss","is_hand_knitted":false},"step":"toe","stitches":1067,"ready_since":3889}],[{"knitter":0},{"id":288,"design":{"style":"fancy","yarn":"heather","is_hand_knitted":false},"step":"toe","stitches":111,"ready_since":3899}],[{"knitter":5},{"id":305,"design":{"style":"fancy","yarn":"mustard","is_hand_knitted":false},"step":"heel","stitches":1460,"ready_since":3860}],[{"knitter":6},{"id":320,"design":{"style":"fancy","yarn":"madder","is_hand_knitted":false},"step":"leg","stitches":3781,"ready_since":3868}],[{"knitter":7},{"id":322,"design":{"style":"plain","yarn":"indigo","is_hand_knitted":false},"step":"leg","stitches":3243,"ready_since":3888}]],"odd_socks":[{"id":286,"design":{"style":"plain","yarn":"moss","is_hand_knitted":false},"step":"toe","stitches":1800,"ready_since":3869},{"id":290,"design":{"style":"plain","yarn":"madder","is_hand_knitted":false},"step":"toe","stitches":1800,"ready_since":3879}],"socks_begun":336,"pairs_made":143,"socks_unraveled":0},"crew":{"knitters":[{"person":{"chair":0,"generation":1},"skills":[{"level":4040,"last_used":3478,"lesson_ticks":0},{"level":3669,"last_used":3965,"lesson_ticks":0},{"level":0,"last_used":0,"lesson_ticks":0},{"level":3176,"last_used":3784,"lesson_ticks":0},{"level":6157,"last_used":4000,"lesson_ticks":0}],"duty":"free"},{"person":{"chair":1,"generation":0},"skills":[{"level":6289,"last_used":3385,"lesson_ticks":0},{"level":10000,"last_used":4000,"lesson_ticks":0},{"level":0,"last_used":0,"lesson_ticks":0},{"level":6166,"last_used":3983,"lesson_ticks":0},{"level":0,"last_used":0,"lesson_ticks":0}],"duty":"free"},{"person":{"chair":2,"generation":0},"skills":[{"level":2460,"last_used":2355,"lesson_ticks":0},{"level":3118,"last_used":3238,"lesson_ticks":0},{"level":10000,"last_used":4000,"lesson_ticks":0},{"level":1140,"last_used":3133,"lesson_ticks":0},{"level":3688,"last_used":3510,"lesson_ticks":0}],"duty":"free"},{"person":{"chair":3,"generation":1},"skills":[{"level":2174,"last_used":3480,"lesson_ticks":0},{"level":4740,"last_used":3838,"lesson_ticks":0},{"level":0,"last_used":0,"lesson_ticks":0},{"level":2834,"last_used":3871,"lesson_ticks":0},{"level":4748,"last_used":4000,"lesson_ticks":0}],"duty":"free"},{"person":{"chair":4,"generation":0},"skills":[{"level":6563,"last_used":3492,"lesson_ticks":0},{"level":9350,"last_used":4000,"lesson_ticks":0},{"level":0,"last_used":0,"lesson_ticks":0},{"level":6253,"last_used":3822,"lesson_ticks":0},{"level":0,"last_used":0,"lesson_ticks":0}],"duty":"free"},{"person":{"chair":5,"generation":0},"skills":[{"level":1304,"last_used":3066,"lesson_ticks":0},{"level":3380,"last_used":3548,"lesson_ticks":0},{"level":9645,"last_used":4000,"lesson_ticks":0},{"level":252,"last_used":3148,"lesson_ticks":0},{"level":2499,"last_used":3191,"lesson_ticks":0}],"duty":"free"},{"person":{"chair":6,"generation":1},"skills":[{"level":2827,"last_used":3174,"lesson_ticks":0},{"level":5627,"last_used":4000,"lesson_ticks":0},{"level":0,"last_used":0,"lesson_ticks":0},{"level":3379,"last_used":3949,"lesson_ticks":0},{"level":7093,"last_used":3964,"lesson_ticks":0}],"duty":"free"},{"person":{"chair":7,"generation":0},"skills":[{"level":6160,"last_used":3504,"lesson_ticks":0},{"level":9149,"last_used":4000,"lesson_ticks":0},{"level":0,"last_used":0,"lesson_ticks":0},{"level":6325,"last_used":3977,"lesson_ticks":0},{"level":0,"last_used":0,"lesson_ticks":0}],"duty":"free"}]},"machines":{"marks":[1,0,0,0,0]},"market":{"plain_glut":707,"fancy_glut":132},"books":[{"year":1880,"plain_pairs":6,"fancy_pairs":5,"takings":486,"expenses":[44,384,0,0],"paid_to_mill":0,"forfeits":0,"hand_ticks":[640,1234,642,267,417],"plain_price":36,"fancy_price":53},{"year":1881,"plain_pairs":13,"fancy_pairs":2,"takings":557,"expenses":[60,384,0,0],"paid_to_mill":0,"forfeits":0,"hand_ticks":[518,1173,701,312,496],"plain_price":34,"fancy_price":53},{"year":1882,"plain_pairs":11,"fancy_pairs":3,"takings":531,"expenses":[56,384,0,0],"paid_to_mill":0,"forfeits":0,"hand_ticks":[626,1222,645,262,445],"plain_price":34,"fancy_price":52},{"year":1883,"plain_pairs":9,"fancy_pairs":4,"takings":513,"expenses":[52,384,0,0],"paid_to_mill":0,"forfeits":0,"hand_ticks":[570,1125,752,317,436],"plain_price":34,"fancy_price":50},{"year":1884,"plain_pairs":10,"fancy_pairs":3,"takings":498,"expenses":[52,384,0,0],"paid_to_mill":0,"forfeits":0,"hand_ticks":[636,1207,604,289,464],"plain_price":35,"fancy_price":51},{"year":1885,"plain_pairs":13,"fancy_pairs":3,"takings":640,"expenses":[64,384,0,0],"paid_to_mill":0,"forfeits":0,"hand_ticks":[672,949,674,333,572],"plain_price":35,"fancy_price":52},{"year":1886,"plain_pairs":14,"fancy_pairs":0,"takings":560,"expenses":[56,384,0,0],"paid_to_mill":0,"forfeits":0,"hand_ticks":[665,1122,651,288,474],"plain_price":37,"fancy_price":56},{"year":1887,"plain_pairs":17,"fancy_pairs":0,"takings":680,"expenses":[68,384,0,0],"paid_to_mill":0,"forfeits":0,"hand_ticks":[657,897,674,371,601],"plain_price":33,"fancy_price":57},{"year":1888,"plain_pairs":14,"fancy_pairs":0,"takings":560,"expenses":[56,384,2,100],"paid_to_mill":100,"forfeits":80,"hand_ticks":[492,1219,649,321,519],"plain_price":33,"fancy_price":57},{"year":1889,"plain_pairs":14,"fancy_pairs":2,"takings":549,"expenses":[68,384,8,0],"paid_to_mill":0,"forfeits":0,"hand_ticks":[0,1449,800,357,594],"plain_price":30,"fancy_price":54},{"year":1890,"plain_pairs":0,"fancy_pairs":0,"takings":0,"expenses":[0,0,0,0],"paid_to_mill":0,"forfeits":0,"hand_ticks":[0,0,0,0,0],"plain_price":0,"fancy_price":0}],"mix":1,"order_book":{"orders":[{"customer":"school","delivered":53,"from_mill":5,"forfeited":2}]},"latest_sales":[{"number":139,"design":{"style":"plain","yarn":"mustard","is_hand_knitted":false},"price":30},{"number":140,"design":{"style":"plain","yarn":"heather","is_hand_knitted":false},"price":31},{"number":141,"design":{"style":"plain","yarn":"indigo","is_hand_knitted":false},"price":30},{"number":142,"design":{"style":"fancy","yarn":"madder","is_hand_knitted":false},"price":55},{"number":143,"design":{"style":"plain","yarn":"mustard","is_hand_knitted":false},"price":30}],"chronicle":[{"tick":1600,"news":{"retired":{"chair":6,"generation":0}}},{"tick":1600,"news":{"accepted":"school"}},{"tick":2400,"news":{"retired":{"chair":0,"generation":0}}},{"tick":2800,"news":"new_era"},{"tick":3200,"news":{"retired":{"chair":3,"generation":0}}},{"tick":3500,"news":{"bought":["cuff",1]}},{"tick":3600,"news":{"missed":["school",2]}}]}
