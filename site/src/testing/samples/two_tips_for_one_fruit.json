{"seed":26,"beds":[{"planted":{"variety":0,"stage":"ripe","water":2,"damage":0,"has_given_shoot":false}},{"planted":{"variety":2,"stage":"ripe","water":2,"damage":0,"has_given_shoot":false}},{"planted":{"variety":1,"stage":"ripe","water":2,"damage":0,"has_given_shoot":false}},{"planted":{"variety":3,"stage":"ripe","water":2,"damage":0,"has_given_shoot":false}},{"planted":{"variety":4,"stage":"ripe","water":2,"damage":0,"has_given_shoot":false}},{"planted":{"variety":5,"stage":"resting","water":2,"damage":0,"has_given_shoot":false}},"overgrown","overgrown"],"notebook":{"varieties":[{"name":"Honey Finger","genome":["honey","nectar"],"was_planted":true,"is_tasted":false},{"name":"Old Stony","genome":["stone","moss"],"was_planted":true,"is_tasted":false},{"name":"Elephant Horn","genome":["flour","butter","yam","clay"],"was_planted":true,"is_tasted":false},{"name":"Red Aunty","genome":["toffee","plum","lime","reed"],"was_planted":true,"is_tasted":false},{"name":"Silk Bangle","genome":["nectar","toffee","plum"],"parents":{"mother":0,"father":3},"was_planted":true,"is_tasted":true},{"name":"Sunday Sickle","genome":["nectar","toffee","plum"],"parents":{"mother":0,"father":3},"was_planted":true,"is_tasted":true},{"name":"Temple Prince","genome":["nectar","toffee","plum"],"parents":{"mother":0,"father":3},"was_planted":false,"is_tasted":false}]},"month":7,"is_over":false,"coins":160,"cans":3,"tray":[6],"has_crossed":false,"sales":[{"month":4,"customer":"mina","variety":4,"coins":60,"tip":20},{"month":7,"customer":"mina","variety":5,"coins":60,"tip":20}],"deliveries":[]}
