{"open":7,"moves":[
[8,[
  {"weave_sample":{"a":true,"b":true,"c":false,"d":false,"e":false,"f":false}},
  {"set_frame":[0,1]},
  {"set_frame":[1,0]},
  {"set_frame":[2,1]},
  {"set_frame":[3,2]},
  {"set_frame":[4,3]},
  {"set_frame":[5,4]},
  {"set_frame":[6,5]},
  {"set_frame":[7,6]},
  {"set_frame":[8,7]},
  {"set_frame":[9,6]},
  {"set_frame":[10,5]},
  {"set_frame":[11,4]},
  {"set_frame":[12,3]},
  {"set_frame":[13,2]},
  {"set_frame":[14,1]},
  {"set_frame":[15,0]},
  {"set_frame":[16,1]},
  {"toggle_tie":[0,"b"]},
  {"toggle_tie":[0,"d"]},
  {"toggle_tie":[1,"d"]},
  {"toggle_tie":[2,"a"]},
  {"toggle_tie":[3,"a"]},
  {"toggle_tie":[3,"f"]},
  {"toggle_tie":[4,"a"]},
  {"toggle_tie":[4,"c"]},
  {"toggle_tie":[5,"b"]},
  {"toggle_tie":[5,"c"]},
  {"toggle_tie":[6,"c"]},
  {"toggle_tie":[6,"e"]},
  {"toggle_tie":[7,"e"]},
  {"toggle_tie":[7,"f"]},
  "check_chart",
  {"weave_strip":{"a":true,"b":false,"c":false,"d":false,"e":false,"f":false}},
  {"weave_strip":{"a":false,"b":true,"c":false,"d":true,"e":false,"f":false}},
  {"weave_strip":{"a":false,"b":false,"c":false,"d":true,"e":true,"f":false}},
  {"weave_strip":{"a":true,"b":false,"c":false,"d":false,"e":false,"f":false}},
  {"weave_strip":{"a":false,"b":true,"c":true,"d":false,"e":false,"f":false}},
  {"weave_strip":{"a":false,"b":true,"c":false,"d":false,"e":true,"f":false}},
  {"weave_strip":{"a":false,"b":false,"c":true,"d":false,"e":true,"f":false}},
  {"weave_strip":{"a":false,"b":false,"c":false,"d":false,"e":true,"f":false}},
  "sew"
]],
[7,[
  {"weave_sample":{"a":true,"b":true,"c":false,"d":false,"e":false,"f":false}},
  {"set_frame":[0,0]},
  {"set_frame":[1,1]},
  {"set_frame":[2,2]},
  {"toggle_tie":[0,"a"]},
  {"toggle_tie":[0,"e"]},
  "check_chart",
  {"set_frame":[3,3]}
]]
]}
