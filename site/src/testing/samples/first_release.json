{"seed":0,"beds":["empty",{"planted":{"variety":2,"stage":"ripe","water":1,"damage":0,"has_given_shoot":false}},{"planted":{"variety":1,"stage":"flowering","water":1,"damage":0,"has_given_shoot":false}},{"planted":{"variety":3,"stage":"ripe","water":1,"damage":0,"has_given_shoot":false}},{"planted":{"variety":4,"stage":"resting","water":1,"damage":0,"has_given_shoot":true}},{"planted":{"variety":4,"stage":"young","water":1,"damage":0,"has_given_shoot":false}},"overgrown","overgrown"],"notebook":{"varieties":[{"name":"Honey Finger","genome":["honey","nectar"],"was_planted":true,"is_tasted":false},{"name":"Old Stony","genome":["stone","moss"],"was_planted":true,"is_tasted":false},{"name":"Elephant Horn","genome":["flour","butter","yam","clay"],"was_planted":true,"is_tasted":false},{"name":"Red Aunty","genome":["toffee","plum","lime","reed"],"was_planted":true,"is_tasted":false},{"name":"Big Mike","genome":["nectar","flour","clay"],"parents":{"mother":0,"father":2},"was_planted":true,"is_tasted":true},{"name":"Sunday Parrot","genome":["nectar","flour","yam"],"parents":{"mother":0,"father":2},"was_planted":false,"is_tasted":false},{"name":"Temple Lantern","genome":["honey","flour","butter"],"parents":{"mother":0,"father":2},"was_planted":false,"is_tasted":false}]},"month":4,"is_over":false,"coins":60,"cans":3,"tray":[5,6],"has_crossed":false,"sales":[{"month":4,"customer":"joseph","variety":4,"coins":60}]}
