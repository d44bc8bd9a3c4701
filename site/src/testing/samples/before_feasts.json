{"seed":1,"beds":[{"planted":{"variety":0,"stage":"flowering","water":0,"damage":3,"has_given_shoot":false}},{"planted":{"variety":2,"stage":"ripe","water":0,"damage":3,"has_given_shoot":false}},{"planted":{"variety":1,"stage":"ripe","water":0,"damage":0,"has_given_shoot":false}},{"planted":{"variety":3,"stage":"resting","water":0,"damage":3,"has_given_shoot":false}},{"planted":{"variety":9,"stage":"flowering","water":1,"damage":0,"has_given_shoot":false}},{"planted":{"variety":8,"stage":"flowering","water":1,"damage":0,"has_given_shoot":false}},{"planted":{"variety":7,"stage":"resting","water":0,"damage":0,"has_given_shoot":false}},{"planted":{"variety":9,"stage":"ripe","water":1,"damage":0,"has_given_shoot":false}}],"notebook":{"varieties":[{"name":"Honey Finger","genome":["honey","nectar"],"was_planted":true,"is_tasted":true},{"name":"Old Stony","genome":["stone","moss"],"was_planted":true,"is_tasted":true},{"name":"Elephant Horn","genome":["flour","butter","yam","clay"],"was_planted":true,"is_tasted":true},{"name":"Red Aunty","genome":["toffee","plum","lime","reed"],"was_planted":true,"is_tasted":true},{"name":"Sunday Parrot","genome":["honey","butter","yam"],"parents":{"mother":0,"father":2},"was_planted":true,"is_tasted":true},{"name":"Temple Lantern","genome":["honey","yam","clay"],"parents":{"mother":0,"father":2},"was_planted":false,"is_tasted":false},{"name":"Roadside Comet","genome":["nectar","flour","yam"],"parents":{"mother":0,"father":2},"was_planted":true,"is_tasted":true},{"name":"Velvet Bangle","genome":["stone","plum","lime"],"parents":{"mother":1,"father":3},"was_planted":true,"is_tasted":true},{"name":"Copper Sickle","genome":["stone","plum","reed"],"parents":{"mother":1,"father":3},"was_planted":true,"is_tasted":true},{"name":"Dancing Prince","genome":["stone","plum","reed"],"parents":{"mother":1,"father":3},"was_planted":true,"is_tasted":true}]},"month":14,"is_over":false,"coins":502,"cans":3,"tray":[],"has_crossed":false,"sales":[{"month":1,"customer":"leela","variety":0,"coins":6},{"month":2,"customer":"farid","variety":2,"coins":6},{"month":2,"customer":"agnes","variety":3,"coins":6},{"month":3,"customer":"tomas","variety":1,"coins":12},{"month":3,"customer":"leela","variety":0,"coins":6},{"month":4,"customer":"farid","variety":4,"coins":60},{"month":4,"customer":"mina","variety":6,"coins":12},{"month":4,"customer":"tomas","variety":2,"coins":6},{"month":4,"customer":"joseph","variety":3,"coins":6},{"month":5,"customer":"tomas","variety":1,"coins":12},{"month":5,"customer":"farid","variety":0,"coins":6},{"month":6,"customer":"ravi","variety":4,"coins":60},{"month":6,"customer":"devi","variety":6,"coins":60},{"month":6,"customer":"tomas","variety":4,"coins":24},{"month":7,"customer":"mina","variety":2,"coins":6},{"month":7,"customer":"devi","variety":3,"coins":6},{"month":8,"customer":"ravi","variety":4,"coins":60},{"month":8,"customer":"tomas","variety":4,"coins":24},{"month":8,"customer":"joseph","variety":6,"coins":24},{"month":8,"customer":"agnes","variety":4,"coins":12},{"month":9,"customer":"mina","variety":0,"coins":24},{"month":9,"customer":"joseph","variety":2,"coins":24},{"month":9,"customer":"devi","variety":1,"coins":6},{"month":9,"customer":"leela","variety":3,"coins":6},{"month":10,"customer":"devi","variety":6,"coins":40},{"month":10,"customer":"leela","variety":4,"coins":16},{"month":10,"customer":"mina","variety":4,"coins":16},{"month":10,"customer":"tomas","variety":4,"coins":16},{"month":11,"customer":"agnes","variety":0,"coins":2},{"month":11,"customer":"ravi","variety":2,"coins":2},{"month":12,"customer":"ravi","variety":4,"coins":10},{"month":12,"customer":"mina","variety":1,"coins":6},{"month":12,"customer":"joseph","variety":3,"coins":1},{"month":13,"customer":"agnes","variety":9,"coins":42},{"month":13,"customer":"farid","variety":8,"coins":24},{"month":13,"customer":"leela","variety":7,"coins":12},{"month":13,"customer":"devi","variety":0,"coins":1}]}
