{"day":2,"entries":[
{"bill":{"title":"Hills (Direction)","law":"All hills shall go down.","otherwise":"Half of all hills still go up."},"order":"carry","ayes":[0,1,2,3,8,9,10,11,12,13,14,15],"noes":[4,5,6,7,16,17,18,19,20,21,22,23],"turned":[],"is_passed":false,"is_order_met":false},
{"bill":{"title":"Owl Questions","law":"Owls shall also ask what, when and why.","otherwise":"Owls will pursue one line of inquiry."},"order":"defeat","ayes":[4,5,6,7,8,9,10,11,17,20,21,22,23],"noes":[0,1,2,3,12,13,14,15,16,18,19],"turned":[16,18,19],"is_passed":true,"is_order_met":false},
{"bill":{"title":"Puddle Disclosure","law":"Each puddle shall declare its true depth.","otherwise":"Puddles are entered at your own risk."},"order":{"persuade":[15,"no"]},"ayes":[0,1,2,3,12,13,14,15,16,17,18,19],"noes":[4,5,6,7,8,9,10,11,20,21,22,23],"turned":[],"is_passed":false,"is_order_met":false},
{"bill":{"title":"Scarecrow Pensions","law":"A scarecrow may sit down at sixty.","otherwise":"Scarecrows must stand until further notice."},"order":"dead_heat","ayes":[4,5,6,7,8,9,10,11,12,13,14,15,20,21,22,23],"noes":[0,1,2,3,16,17,18,19],"turned":[],"is_passed":true,"is_order_met":false},
{"bill":{"title":"Tuesday Abolition","law":"Monday shall be followed by a short rest.","otherwise":"Tuesday will go ahead as planned."},"order":"carry","ayes":[8,9,10,11,12,13,14,15],"noes":[0,1,2,3,4,5,6,7,16,17,18,19,20,21,22,23],"turned":[],"is_passed":false,"is_order_met":false},
{"bill":{"title":"Cheese Peerage","law":"Any cheese over ten years old shall be a duke.","otherwise":"Old cheese remains a commoner."},"order":"defeat","ayes":[0,1,2,3,4,5,6,7,8,9,10,11,15,16,17,18,19],"noes":[12,13,14,20,21,22,23],"turned":[12,13,14],"is_passed":true,"is_order_met":false},
{"bill":{"title":"Moon Licensing","law":"The moon shall carry a permit after dark.","otherwise":"The moon remains at large."},"order":"landslide","ayes":[12,13,14,15,20,21,22,23],"noes":[0,1,2,3,4,5,6,7,8,9,10,11,16,17,18,19],"turned":[],"is_passed":false,"is_order_met":false}]}
