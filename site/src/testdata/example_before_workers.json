{"name":"Example: packing gift boxes","created":"1970-01-01T00:00:00.000Z","job":{"tasks":[{"id":1,"name":"Fold the carton","kind":"step","is_removed":false},{"id":2,"name":"Wrap two mugs","kind":"step","is_removed":false},{"id":3,"name":"Pack and pad","kind":"step","is_removed":false},{"id":4,"name":"Tape it shut","kind":"step","is_removed":false},{"id":5,"name":"Label and stack","kind":"step","is_removed":false},{"id":6,"name":"Carry to the pallet","kind":{"chore":4},"is_removed":false},{"id":7,"name":"Fetch cartons","kind":{"chore":20},"is_removed":false}],"pieces_per_cycle":1,"pace":105,"allowance":15,"precision":5,"counts_fumbles":false},"tape":{"readings":[{"activity":{"step":1},"cycle":1,"time":644,"ending":{"tap":[1,false]},"mark":"clean"},{"activity":{"step":2},"cycle":1,"time":1321,"ending":{"tap":[2,false]},"mark":"clean"},{"activity":{"step":3},"cycle":1,"time":999,"ending":{"tap":[3,false]},"mark":"clean"},{"activity":{"step":4},"cycle":1,"time":474,"ending":{"tap":[4,false]},"mark":"clean"},{"activity":{"step":5},"cycle":1,"time":580,"ending":{"tap":[5,false]},"mark":"clean"},{"activity":{"step":1},"cycle":2,"time":665,"ending":{"tap":[6,false]},"mark":"clean"},{"activity":{"step":2},"cycle":2,"time":1195,"ending":{"tap":[7,false]},"mark":"clean"},{"activity":{"step":3},"cycle":2,"time":807,"ending":{"tap":[8,false]},"mark":"clean"},{"activity":{"step":4},"cycle":2,"time":433,"ending":{"tap":[9,false]},"mark":"clean"},{"activity":{"step":5},"cycle":2,"time":495,"ending":{"tap":[10,false]},"mark":"clean"},{"activity":{"step":1},"cycle":3,"time":625,"ending":{"tap":[11,false]},"mark":"clean"},{"activity":{"step":2},"cycle":3,"time":1585,"ending":{"tap":[12,false]},"mark":"clean"},{"activity":{"step":3},"cycle":3,"time":1025,"ending":{"tap":[13,false]},"mark":"clean"},{"activity":{"step":4},"cycle":3,"time":977,"ending":{"tap":[14,false]},"mark":"fumble"},{"activity":{"step":5},"cycle":3,"time":525,"ending":{"tap":[15,false]},"mark":"clean"},{"activity":{"step":1},"cycle":4,"time":627,"ending":{"tap":[16,false]},"mark":"clean"},{"activity":{"step":2},"cycle":4,"time":1309,"ending":{"tap":[17,false]},"mark":"clean"},{"activity":{"step":3},"cycle":4,"time":901,"ending":{"tap":[18,false]},"mark":"clean"},{"activity":{"step":4},"cycle":4,"time":416,"ending":{"tap":[19,false]},"mark":"clean"},{"activity":{"step":5},"cycle":4,"time":493,"ending":{"tap":[20,false]},"mark":"clean"},{"activity":{"step":1},"cycle":5,"time":600,"ending":{"tap":[22,false]},"mark":"clean"},{"activity":{"chore":6},"cycle":5,"time":1740,"ending":{"tap":[20,false]},"mark":"clean","break_in":{"from":20,"is_missed":false}},{"activity":{"step":2},"cycle":5,"time":1538,"ending":{"tap":[23,false]},"mark":"clean"},{"activity":{"step":3},"cycle":5,"time":954,"ending":{"tap":[24,false]},"mark":"clean"},{"activity":{"step":4},"cycle":5,"time":424,"ending":{"tap":[25,false]},"mark":"clean"},{"activity":{"step":5},"cycle":5,"time":555,"ending":{"tap":[26,false]},"mark":"clean"},{"activity":{"step":1},"cycle":6,"time":575,"ending":{"tap":[27,false]},"mark":"clean"},{"activity":{"step":2},"cycle":6,"time":1183,"ending":{"tap":[29,false]},"mark":"clean"},{"activity":"interruption","cycle":6,"time":3140,"ending":{"tap":[27,false]},"mark":"clean","break_in":{"from":27,"is_missed":false}},{"activity":{"step":3},"cycle":6,"time":934,"ending":{"tap":[30,false]},"mark":"clean"},{"activity":{"step":4},"cycle":6,"time":417,"ending":{"tap":[31,false]},"mark":"clean"},{"activity":{"step":5},"cycle":6,"time":528,"ending":{"tap":[32,false]},"mark":"clean"},{"activity":{"step":1},"cycle":7,"time":570,"ending":{"tap":[33,false]},"mark":"clean"},{"activity":{"step":2},"cycle":7,"time":1239,"ending":{"tap":[34,false]},"mark":"clean"},{"activity":{"step":3},"cycle":7,"time":994,"ending":{"tap":[35,false]},"mark":"clean"},{"activity":{"step":4},"cycle":7,"time":474,"ending":{"tap":[36,false]},"mark":"clean"},{"activity":{"step":5},"cycle":7,"time":572,"ending":{"tap":[37,false]},"mark":"clean"},{"activity":{"step":1},"cycle":8,"time":611,"ending":{"tap":[38,false]},"mark":"clean"},{"activity":{"step":2},"cycle":8,"time":1365,"ending":{"tap":[39,false]},"mark":"clean"},{"activity":{"step":3},"cycle":8,"time":1249,"ending":{"tap":[40,true]},"mark":"clean"},{"activity":{"step":4},"cycle":8,"time":180,"ending":{"tap":[41,false]},"mark":"clean"},{"activity":{"step":5},"cycle":8,"time":579,"ending":{"tap":[42,false]},"mark":"clean"},{"activity":{"step":1},"cycle":9,"time":687,"ending":{"tap":[44,false]},"mark":"clean"},{"activity":{"chore":6},"cycle":9,"time":2001,"ending":{"tap":[42,false]},"mark":"clean","break_in":{"from":42,"is_missed":false}},{"activity":{"step":2},"cycle":9,"time":1285,"ending":{"tap":[45,false]},"mark":"clean"},{"activity":{"step":3},"cycle":9,"time":925,"ending":{"tap":[46,false]},"mark":"clean"},{"activity":{"step":4},"cycle":9,"time":417,"ending":{"tap":[47,false]},"mark":"clean"},{"activity":{"step":5},"cycle":9,"time":547,"ending":{"tap":[48,false]},"mark":"clean"},{"activity":{"step":1},"cycle":10,"time":565,"ending":{"tap":[49,false]},"mark":"clean"},{"activity":{"step":2},"cycle":10,"time":1592,"ending":{"tap":[50,false]},"mark":"clean"},{"activity":{"step":3},"cycle":10,"time":994,"ending":{"tap":[51,false]},"mark":"clean"},{"activity":{"step":4},"cycle":10,"time":459,"ending":{"tap":[52,false]},"mark":"clean"},{"activity":{"step":5},"cycle":10,"time":549,"ending":{"tap":[53,false]},"mark":"clean"},{"activity":{"step":1},"cycle":11,"time":655,"ending":{"tap":[55,false]},"mark":"clean"},{"activity":{"chore":7},"cycle":11,"time":4400,"ending":{"tap":[53,false]},"mark":"clean","break_in":{"from":53,"is_missed":false}},{"activity":{"step":2},"cycle":11,"time":1648,"ending":{"tap":[56,false]},"mark":"clean"},{"activity":{"step":3},"cycle":11,"time":849,"ending":{"tap":[57,false]},"mark":"clean"},{"activity":{"step":4},"cycle":11,"time":473,"ending":{"tap":[58,false]},"mark":"clean"},{"activity":{"step":5},"cycle":11,"time":542,"ending":{"tap":[59,false]},"mark":"clean"},{"activity":{"step":1},"cycle":12,"time":659,"ending":{"tap":[60,false]},"mark":"clean"},{"activity":{"step":2},"cycle":12,"time":1218,"ending":{"tap":[61,false]},"mark":"clean"},{"activity":{"step":3},"cycle":12,"time":914,"ending":{"tap":[62,false]},"mark":"clean"},{"activity":{"step":4},"cycle":12,"time":461,"ending":{"tap":[63,false]},"mark":"clean"},{"activity":{"step":5},"cycle":12,"time":572,"ending":{"tap":[64,false]},"mark":"clean"},{"activity":{"step":1},"cycle":13,"time":592,"ending":{"tap":[66,false]},"mark":"clean"},{"activity":{"chore":6},"cycle":13,"time":1716,"ending":{"tap":[64,false]},"mark":"clean","break_in":{"from":64,"is_missed":false}},{"activity":{"step":2},"cycle":13,"time":1497,"ending":{"tap":[67,false]},"mark":"clean"},{"activity":{"step":3},"cycle":13,"time":1022,"ending":{"tap":[68,false]},"mark":"clean"},{"activity":{"step":4},"cycle":13,"time":461,"ending":{"tap":[69,false]},"mark":"clean"},{"activity":{"step":5},"cycle":13,"time":516,"ending":{"tap":[70,false]},"mark":"clean"},{"activity":{"step":1},"cycle":14,"time":676,"ending":{"tap":[71,false]},"mark":"clean"},{"activity":{"step":2},"cycle":14,"time":1703,"ending":{"tap":[72,false]},"mark":"clean"},{"activity":{"step":3},"cycle":14,"time":840,"ending":{"tap":[73,false]},"mark":"clean"},{"activity":{"step":4},"cycle":14,"time":432,"ending":{"tap":[74,false]},"mark":"clean"},{"activity":{"step":5},"cycle":14,"time":549,"ending":{"tap":[75,false]},"mark":"clean"},{"activity":{"step":1},"cycle":15,"time":80,"ending":"stopped","mark":"clean"}],"observed_before_start":0,"started_at":0,"last_key_at":69013,"last_key_was_missed_tap":false},"order":{"pieces":5000,"hourly_rate":21.50}}
